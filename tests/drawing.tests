// Draws expressions from a few parts, so that two of them often have names in common and spell them
// differently.

pub table Part | written: Str {
  letter       | "a"
  word         | "né"
  dash         | "-"
  middle_dot   | "·"
  escapes      | `\,\{`
  space        | `\ `
  blanks       | "\{\\\n,\\ ,\}"
  zero         | "0"
  one          | "1"
  letters      | `{a..d}`
  optional     | `{,a}`
  mixed        | `{1,a,-}`
  digits       | `{0..9}`
  rising       | `{7..12}`
  padded       | `{08..11}`
  stepped      | `{120..1..17}`
  negative     | `{-2..02}`
  widest       | `{999999999999999997..999999999999999999}`
}

pub type Product = List<Part> where it.size <= 3
pub type Products = List<Product> where it.size <= 3

// A list of products, with one more product after them all.
pub data Drawn { products: Products, ending: Part? }

pub fn Drawn.written(self) -> Text {
  list = @products.map(product => product.map(part => part.written).join("")).join(",")
  ending = @ending else return list
  if @products.size > 1 { "\{{list}\}{ending.written}" } else { list + ending.written }
}
