// What the page says of counts that a reload would lose.
