// Reads cards such as "rL gR", which is a red left loop and then a gold right one.
pub fn read_cards(text: Str) -> List<Card> {
  text.words().list().map(word => Card {
    color: Color.all.first_where(color => color.name[0] == word[0]) else panic("no such color"),
    direction: if word[1] == 'L' { :left } else { :right },
  })
}
