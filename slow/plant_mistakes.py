#!/usr/bin/env python3
"""Plants each mistake below in a copy of the project, and fails if one isn't caught.

Run it from the project's top. Words given as arguments choose the mistakes whose files they name.
"""
import pathlib
import shutil
import subprocess
import sys
import tempfile

# Each is a file in site/src, some of its text, what that becomes, and what has to notice: a file of
# tests, or the prover. If the text is there more than once, it's the last that's changed.
MISTAKES = [
    # What's recorded.
    ("day", "  if stops_made == 0 { @opening = riders }", "  @route.seats = 1\n  if stops_made == 0 { @opening = riders }", "prove"),
    ("day", "{ @depart(now) }", "{ @depart(now); @depart(now) }", "prove"),
    ("day", "].head_count = none", "].head_count = none\n  @past[stops_made - 1].departed = none", "prove"),
    ("day", "pub fn Day.change_route", "pub fn Day.tidy(edit self) { @current = Visit {} }\n\npub fn Day.change_route", "prove"),
    ("day", "pub fn Day.change_route", "pub fn Day.tidy(edit self) { @opening = 0 }\n\npub fn Day.change_route", "prove"),
    ("day", "@has_begun() and not @is_sample()", "@has_begun()", "kept_list"),
    ("day", "@has_begun() and not @is_sample()", "not @is_sample()", "kept_list"),
    ("day", "@past.is_empty() and not @is_sample() {", "not @is_sample() {", "prove"),
    ("change", "{ day.change_route(wanted) }", "{ day = Day.sample(wanted, day.opening, day.past) }", "prove"),
    ("change", "day.remove_head_count(stops_made)", "day.remove_head_count(1)", "prove"),
    ("change", "=> day.depart(now)", "=> day.count_heads(day.position() + 1, 0, now)", "prove"),
    ("change", "{ day.change_route(wanted) }", "{}", "prove"),
    ("wall_clock", "time.date(local)", "time.date(moment)", "wall_clock"),

    # The repair, and full stops.
    ("visit", "{ @ons + @offs }", "{ @ons + 2 * @offs }", "prove"),
    ("shares", "if number >= numbers[best]", "if number > numbers[best]", "prove"),
    ("stretch", "List.filled(visits.size, 1)", "List.filled_by(visits.size, at => at + 1)", "prove"),
    ("stretch", "if load < loads[lowest]", "if load <= loads[lowest]", "prove"),
    ("stretch", "lowest = lowest_position(loads)", "lowest = loads.find_where(load => load < 0) else 0", "prove"),
    ("stretch", "lowest = lowest_position(loads)", "lowest = loads.find_where(load => load < 0) else 0", "repair"),
    ("full", "visit.left_behind > 0", "visit.left_behind > 1", "prove"),
    ("full", "on_route.only_leaves_when_full and ", "", "prove"),
    ("full", "visit.head_count is none and ", "", "prove"),
    ("report", "taps_alone: uncorrected[at]", "taps_alone: max(uncorrected[at], 0)", "prove"),
    ("report", "else 0, day.opening)", "else 0, 0)", "prove"),
    ("report", "entry.correction.abs()", "entry.correction", "report"),
    ("report", "at < day.position()", "at <= day.position()", "prove"),
    ("report", "loads[at] >= day.route.seats", "loads[at] == day.route.seats", "prove"),
    ("report", "visit: made[at]", "visit: as_counted(day)[at]", "full"),
    ("report", " + day.current.ons", "", "kept_list"),

    # A head count's preview.
    ("finding", "day.past[..stops_made - 1]", "day.past[..min(stops_made, day.past.size)]", "head_count"),
    ("finding", "riders, any_time))\n  previous", "min(riders, 99), any_time))\n  previous", "prove"),
    ("finding", "visit => visit.head_count is not none", "visit => known_load(day.route, visit) is not none", "prove"),
    ("effect", "@before != @after", "@before.load != @after.load", "prove"),
    ("effect", ".filled_by(was.size,", ".filled_by(was.size - 1,", "prove"),
    ("effect", "{ correction: entry.correction, load: entry.load }", "{ correction: entry.correction, load: entry.taps_alone }", "prove"),
    ("effect", "first_head_count(as_counted(day))", "first_head_count(day.past)", "head_count"),
    ("head_count", "100 * entry.visit.taps() /", "100 * Int(entry.visit.ons) /", "head_count"),
    ("head_count", "counting.count_heads(stops_made,", "counting.count_heads(today.day.stops_made(),", "today"),
    ("head_count", "modal.open(:removal(stops_made))", "counting.remove_head_count(stops_made)", "prove"),
    ("head_count", "{:remove_head_count(stops_made)}", "{:remove_head_count(1)}", "effect_table"),
    ("effect_table", "max(@shifts.size, 1)", "100", "head_count"),

    # A day's own advice.
    ("relief", "min(position + bus.reach, waiting.size)]", "min(position + bus.reach + 1, waiting.size)]", "prove"),
    ("relief", "(people, at_first_stop[at]) > (", "(people, at_first_stop[at]) >= (", "prove"),
    ("advice", "left_behind: by_lap.sum()", "left_behind: by_lap.max() else 0", "prove"),
    ("advice", "left_behind: waiting.sum(", "left_behind: waiting[1..].sum(", "prove"),
    ("curb_table", "50 * people / worst", "50 * worst / max(people, 1)", "extra_bus"),
    ("curb_table", '"Lap {lap}"', '"Lap {lap - 1}"', "extra_bus"),
    ("curb_table", '"pickups", "Join here", sortable: false),', '"pickups", "Join here", sortable: false), data_table.column("stop", "No."),', "extra_bus"),

    # The plan, its ticks and the extra bus's settings.
    ("runs", "joining.merit() >= best", "joining.merit() > best", "prove"),
    ("runs", "min(at + reach, calls.size)", "min(at + 1, calls.size)", "plan"),
    ("runs", "-@runs.size", "@runs.size", "plan"),
    ("pool", "latest: max(was.latest, time)", "latest: time", "plan"),
    ("pool", "earliest: min(was.earliest, time)", "earliest: was.earliest", "plan"),
    ("tick", "names.map(name => unicode.name_key(name))", "names.map(name => name.lower_ascii())", "prove"),
    ("tick", " and keys_of(for_stops) == todays_keys", " and for_stops.size == stops.size", "prove"),
    ("planner", "it.seats = seats", "it.reach = seats", "extra_bus"),
    ("planner", "bus_for(shown.day.route)", "bus_for(today.day.route)", "kept_banner"),
    ("planner", "== :ticked", "!= :unticked", "plan_panel"),

    # The counter.
    ("counting", "{ submit(:change_route(wanted)) }", "{ submit(:change_route(wanted)); saved.day.set(day.Day.sample(wanted, 0, [])) }", "prove"),
    ("counting", "if is_current { make(wanted) }", "make(wanted)", "today"),
    ("counting", "  saved.day.catch_up()\n  match", "  match", "moved_on"),
    ("counting", "= 500ms", "= 400ms", "counter"),
    ("counter", "here={stop == @route.stop_at(@position)}", "here={stop == @position}", "counter"),
    ("counter", "passed={stop < @route.stop_at(@position)}", "passed={stop < @position}", "counter"),
    ("counter", "counting.tap(tally, -1)", "counting.tap(tally, 1)", "counter"),
    ("counter", "on.press={history.step_forward()}", "on.press={} on.click={history.step_forward()}", "counter"),
    ("fingers", "not pointer.is_primary", "@have_overlapped and pointer.is_primary", "counter"),
    ("keys", "counting.tap(:offs, 1)", "counting.tap(:offs, 2)", "prove"),
    ("moved_on", "= 800ms", "= 8ms", "moved_on"),

    # Saving, and other tabs.
    ("saved", "area: :unsent", "area: :local", "app"),
    ("saved", "@seen = stored", "@seen = none", "unsaved"),
    ("saved", "start_afresh(slot, theirs)", "start_afresh(slot, copy slot.value)", "unsaved"),
    ("saved", "choices = saver(@choices_slot, :local, choices_key)", "choices = saver(@choices_slot, :local, assumptions_key)", "unsaved"),
    ("saved", "    catch_up()\n    slot.change", "    slot.change", "unsaved"),
    ("today", "  history.clear()\n  modal", "  modal", "today"),
    ("today", "modal.close_if_about_stops()\n  notice_change()", "modal.close_if_about_stops()", "day_chart"),
    ("today", "  counting.forget_last_move()\n", "", "moved_on"),
    ("today", "{ @set_aside.push(lost) }", "{ @set_aside = [lost] }", "unsaved"),
    ("app", ", offline: site.Offline {}", "", "app"),

    # Undo and Redo.
    ("history", "  @steps.record(before)\n  today.notice_change()", "  @steps.record(before)", "route_form"),
    ("history", "@steps.record(before)", "@steps.record(today.day)", "today"),
    ("history", "  if before == today.day { return }\n", "", "counter"),
    ("history", "max_steps: 200", "max_steps: 20", "counter"),
    ("history", "  restored.identify(today.id)\n", "", "kept_list"),
    ("history", "next.id == today.id", "next.id != today.id", "kept_list"),
    ("history", "  saved.deletions.catch_up()\n  saved.day", "  saved.day", "kept_list"),

    # Keeping and deleting days.
    ("kept", "else 0) + 1)", "else 0))", "prove"),
    ("kept", "stored.filter(record => record.id != today).sorted_by", "stored.sorted_by", "prove"),
    ("keeping", "  if today.find_missed_change() { return }\n", "", "today"),
    ("keeping", "{ shelf.drop_copy(id) }", '{ shelf.drop_copy("not {id}") }', "kept_list"),
    ("keeping", "record.rank == rank", "record.rank >= rank", "kept_list"),
    ("kept_list", "if not is_sure { return }", "if is_sure { return }", "prove"),

    # Dialogs and forms.
    ("modal", " | :route)", ")", "route_form"),
    ("modal", " | :removal(_)", "", "head_count"),
    ("modal", "  @says_not_kept = false\n", "", "kept_list"),
    ("modal", "if @current != :new_day { close() }", "close()", "kept_list"),
    ("draft", "@stops.size >= max_stops", "@stops.size > max_stops", "route_form"),
    ("draft", "names.size <= max_stops", "names.size < max_stops", "route_form"),
    ("draft", "original.only_leaves_when_full", "false", "full"),
    ("route_form", ' or @typed_opening != "0"', "", "route_form"),

    # The charts, the lap's table and the stops' names.
    ("day_chart", '{@seats.with_noun("seat"', '{@range.high.with_noun("seat"', "day_chart"),
    ("day_chart", "shown.day.route.stops", "today.day.route.stops", "kept_banner"),
    ("scale", "F64(@high - riders)", "F64(riders - @low)", "day_chart"),
    ("pick", "Pick.of(day, @number) == self", "Pick.of(day, @number) is not none", "day_chart"),
    ("ring", "live route = shown.day.route", "live route = today.day.route", "kept_banner"),
    ("lap_table", '"{entry.visit.ons}"', '"{entry.visit.ons + max(entry.correction, 0)}"', "today"),
    ("lap_table", 'column("offs", "Off")', 'column("offs", "On")', "lap_table"),
    ("lap_table", ":head_count(0)", ":head_count(1)", "effect_table"),
    ("label", "name => unicode.name_key(name)", "name => name.lower_ascii()", "label"),
    ("label", "keys[..stop].has(keys[stop]) or ", "", "prove"),

    # Downloads.
    ("masthead", "{downloads.offer_today()}", "{modal.close()}", "spreadsheet"),
    ("downloads", "  saved.day.catch_up()\n", "", "today"),
    ("spreadsheet", '"Tapped off", "Tapped on"', '"Tapped on", "Tapped off"', "spreadsheet"),
]


def stet(folder, *words):
    return subprocess.run(["stet", *words], cwd=folder, capture_output=True, text=True)


def with_import_for(wrong, source):
    """A view of the shown day can only go by today instead if it imports that."""
    line = "import ./today\n"
    return line + source if "today.day" in wrong and line not in source else source


def verdict(folder, catcher):
    checked = stet(folder, "check")
    if checked.returncode != 0:
        # A `never uses` claim is refused by the compiler, without the prover.
        return "caught" if "(other-route)" in checked.stdout + checked.stderr else "DOESN'T COMPILE"
    words = ["prove"] if catcher == "prove" else ["test", f"site/src/{catcher}.tests"]
    return "MISSED" if stet(folder, *words).returncode == 0 else "caught"


def main():
    chosen = [mistake for mistake in MISTAKES if mistake[0] in sys.argv[1:] or not sys.argv[1:]]
    listed = subprocess.check_output(["git", "ls-files", "-co", "--exclude-standard"], text=True)
    problems = 0
    with tempfile.TemporaryDirectory() as folder:
        for name in listed.splitlines():
            target = pathlib.Path(folder, name)
            target.parent.mkdir(parents=True, exist_ok=True)
            shutil.copy(name, target)

        # A check that fails anyway would seem to catch everything.
        for catcher in sorted({mistake[3] for mistake in chosen}):
            if verdict(folder, catcher) != "MISSED":
                sys.exit(f"{catcher} fails with no mistake planted")

        for module, right, wrong, catcher in chosen:
            path = pathlib.Path(folder, "site/src", f"{module}.stet")
            original = path.read_text()
            before, found, after = original.rpartition(right)
            path.write_text(with_import_for(wrong, before + wrong + after))
            outcome = verdict(folder, catcher) if found else "NO LONGER APPLIES"
            path.write_text(original)
            problems += outcome != "caught"
            print(f"{outcome} by {catcher}: {module}.stet, {right!r} as {wrong!r}", flush=True)

    sys.exit(f"{problems} of {len(chosen)} weren't caught" if problems else 0)


main()
