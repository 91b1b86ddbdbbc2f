test "Coptic is found whatever its case, and under its strokes" {
  expect around("ⲠⲚⲞⲨⲦⲈ ⲠⲈ", "ⲡⲛⲟⲩⲧⲉ")?.found == "ⲠⲚⲞⲨⲦⲈ"
  expect around("Ϧⲉⲛ ⲫⲣⲁⲛ", "ϧⲉⲛ")?.found == "Ϧⲉⲛ"
  expect around("ⲡⲉ ⲓ\u{fe24}ⲥ\u{fe25} ⲡⲉ", "ⲓⲥ")?.found == "ⲓ\u{fe24}ⲥ\u{fe25}"
}

test "a Qur'an's words are found by their plain letters" {
  expect around("بِسۡمِ ٱللَّهِ ٱلرَّحۡمَٰنِ", "بسم الله")?.found == "بِسۡمِ ٱللَّهِ"
  expect around("ٱلۡحَمۡدُ لِلَّهِ", "الحمد")?.found == "ٱلۡحَمۡدُ"
  expect around("لَّهُۥ مَا فِي", "له ما")?.found == "لَّهُۥ مَا"
  expect around("يُضِلُّ بِهِۦ كَثِيرࣰا", "به كثيرا")?.found == "بِهِۦ كَثِيرࣰا"
}
