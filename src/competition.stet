// What an organizer announces. None of it changes afterward.

pub type Name = Text
  where not it.is_blank() and it.char_count() <= 200, "must have 1 to 200 characters"

pub data Competition { organizer_id: Text, title: Name, closes_at: Moment }
