const word_count = 200

type Index = Int where 0 <= it < word_count
type Step = mark(Index, Index) | copy_down(Index, Index, Index)

test "Marks agrees with a plain list" (steps: List<Step>) {
  var marks = Marks.new(word_count * word), model = List.filled(word_count, false)
  for step in steps {
    match step {
      :mark(a, b) => {
        (first, last) = (min(a, b), max(a, b))
        marks.mark_frame(u32(first * word), u32((last + 1) * word))
        for index in first..=last { model[index] = index == last }
      }
      :copy_down(a, b, most) => {
        (to, from) = (min(a, b), max(a, b))
        count = min(most, word_count - from)
        marks.copy_run(from * word, to * word, count * word)
        model.copy_items(from, to, count)
      }
    }

    expect List.filled_by(word_count, index => marks.has(index * word + 4)) == model
  }
}
