// A short file mustn't be able to ask for endless work, by its parts or by its formulas.
import ./carton
import ./testing { refusal }

const too_many = "this use takes the carton's parts past the limit of 100,000 declarations"

fn too_long(noun: Str) -> Text {
  "this {noun} passes the limit of 1,000 digits in a numerator or a denominator"
}

test "40 parts that each use the one before twice are refused" {
  var source = "part p0() \{ flap f \{ width: 10, height: 10 } }\n"
  for i in 1..=40 {
    source.add("part p{i}() \{ use a = p{i - 1}() use b = p{i - 1}() }\n")
  }

  source.add("panel w \{ width: 10, height: 10 }\n")
  expect refusal(source + "use u = p40()") == "43:1 {too_many}"
  expect refusal(source) == "accepted"
}

test "30 values that each square the last are refused" {
  var source = "let x0 = 1.1\n"
  for i in 1..=30 { source.add("let x{i} = x{i - 1} * x{i - 1}\n") }
  expect refusal(source + "panel w \{ width: 10, height: 10 }") == "11:14 {too_long("product")}"
}

test "a carton that's just at both limits is drawn" {
  var source = "part p0() \{ }\n"
  for i in 1..=4 {
    body = "abcdefghij".char_list().map(name => "use {name} = p{i - 1}()").join(" ")
    source.add("part p{i}() \{ {body} }\n")
  }

  for i in 1..=9 { source.add("use u{i} = p4()\n") }
  source.add(`
    use last = p1()
    let e9 = 1000000000
    let e27 = e9 * e9 * e9
    let e111 = e27 * e27 * e27 * e27 * 1000
    let e333 = e111 * e111 * e111
    let e999 = e333 * e333 * e333
    panel a { width: e999 * 9 / e999, height: 1 / e999 * e999 }
    `)
  expect carton.draw(source) == `
    <svg xmlns="http://www.w3.org/2000/svg" width="19mm" height="11mm" viewBox="0 0 19 11">
      <g id="creases" fill="none" stroke="#0000ff" stroke-width="0.25" stroke-dasharray="2 1">
      </g>
      <g id="cuts" fill="none" stroke="#ff0000" stroke-width="0.25">
        <path d="M 5 6 L 5 5 L 14 5 L 14 6 Z"/>
      </g>
    </svg>

    `
}
