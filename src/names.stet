// The name of a depot, a shipper or a search. Each goes on one line of a mail.
pub type Name = Text
  where 1 <= it.char_count() <= 100 and not it.char_list().any(char => char.is_unsafe_to_print()),
    "must be 1 to 100 printable characters"
