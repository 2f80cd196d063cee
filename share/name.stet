// A person's name, as it was typed. It isn't a Text, so that the page can only put one in a
// sentence by way of `text` below.
pub type Name = distinct Text

pub Name is Shown {
  fn text(self) -> Text { Text(self) }
}
