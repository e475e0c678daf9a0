type Color = red | green | blue
type Step = assign(Color) | release(Int)

test "a key keeps its own Id until that's released" (steps: List<Step>) {
  var numbering = Numbering<Color>.new(), model = Map<Color, Id>()
  for step in steps {
    match step {
      :assign(color) => {
        id = numbering.assign(color)
        expect id != anchor and model.all((other, other_id) => (other == color) == (other_id == id))
        model[color] = id
      }
      :release(pick) => {
        id = pick.floor_mod(5)
        expect numbering.release(id) == Color.all.first_where(color => model.get(color) == id)
        model.retain((_, other_id) => other_id != id)
      }
    }

    expect Color.all.all(color => numbering.id(color) == model.get(color))
    expect model.all((color, id) => numbering.key(id) == color)
  }
}

test "a steady turnover of keys needs no more Ids" {
  var numbering = Numbering<Int>.new()
  for key in 0..1000 { expect numbering.release(numbering.assign(key)) == key }
  expect numbering.keys.size == 2 and numbering.ids.is_empty()
}
