// People choose the ids of places, devices, products and trips, so that a handheld can use one
// without asking the server.

pub type Code = Text where is_code(it), "must be 1 to 40 of a-z, 0-9, - and _"

fn is_code(text: Str) -> Bool {
  1 <= text.size <= 40 and text.bytes.all(byte => byte is 'a'..='z' | '0'..='9' | '-' | '_')
}

expect is_code("main-bar_2")
expect not is_code(each("", "Lager", "a b", "é"))
