// What each <text> element of a picture says, in order.
pub fn words_in(picture: Str) -> List<Text> {
  pieces = picture.split_text("</text>").list()
  pieces[..pieces.size - 1].map(piece => "{piece.cut_last('>').1 else panic("a tag comes first")}")
}
