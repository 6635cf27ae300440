// For the tables that show all their rows at once.
import extra/data_table

// A page this long holds every stop of the longest route.
pub const one_page = data_table.Query { page_size: 100 }
