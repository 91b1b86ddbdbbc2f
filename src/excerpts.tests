test "a text that has any letters finds itself, and no words make a search panic" (
  a: Text,
  b: Text,
) {
  expect around("{a} x{b}", "x{b}") is not none
  _ = around(a, b)
}

test "an excerpt has the words on either side, however long the page or the gaps" {
  (words, gap) = ("word ".repeat(1_000), " ".repeat(each(0, 990, 3_000)))
  excerpt = around("{words}{gap}light {gap}{words}", "light") else panic("it's there")
  expect excerpt.before == "…d {"word ".repeat(9)}" and excerpt.after == " {"word ".repeat(9)}w…"
}
