// Recognizes a color in a choice's name, in English or Portuguese, so that it can be shown.
import text_search
import unicode

// Navy comes before blue, since "azul marinho" has a word of each.
pub table Color | names: Str                | css: Literal {
  navy          | "navy marinho"            | "#24386b"
  black         | "black preto preta"       | "#33363c"
  white         | "white branco branca"     | "#f5f4f0"
  gray          | "gray grey cinza"         | "#8c9199"
  silver        | "silver steel prata inox" | "#c3c8cf"
  copper        | "copper cobre"            | "#c4764a"
  gold          | "gold dourado dourada"    | "#d4a93c"
  red           | "red vermelho vermelha"   | "#d23c3c"
  wine          | "wine vinho"              | "#7a2338"
  orange        | "orange laranja"          | "#f08a2c"
  yellow        | "yellow amarelo amarela"  | "#f8ce34"
  green         | "green verde"             | "#1f9460"
  blue          | "blue azul"               | "#3378d4"
  purple        | "purple roxo roxa lilas"  | "#8458c4"
  pink          | "pink rosa"               | "#ef8db4"
  brown         | "brown marrom"            | "#7c5235"
  beige         | "beige bege"              | "#dfcbaa"
}

pub fn color_in(name: Str) -> Color? {
  folded = text_search.fold(name)
  words = unicode.split_where(folded, letter => not unicode.is_letter(letter))
  Color.all.first_where(color => unicode.words(color.names).any(word => words.has(word)))
}

expect color_in("Azul-marinho") == :navy and color_in("LILÁS") == :purple
expect color_in("Tapered") is none
