// Returns each text once, in the order that they first come.
pub fn distinct(texts: [Text]) -> List<Text> {
  claim every text: Text { result.has(text) == texts.has(text) }
  claim result.all_distinct(text => text)

  Map.of(texts, text => (text, true)).keys()
}

expect distinct(["b", "a", "b", "b", "c", "a"]) == ["b", "a", "c"]
