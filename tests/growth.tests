// The calls whose work test/growth.sh counts. Doubling the scale makes four times as many values,
// and a scale of 1 is already past the sizes at which the kernels change and sharing starts.
import matrixstore { Entry, Half, Layout, Matrix, Shape }
import ./model

type Call = multiply | inspect | convert | refuse | list | list_half | build | scale

type Form =
  | two_columns
  | two_rows
  | tall
  | wide
  | tall_band
  | wide_band
  | square
  | broad_band
  | long_band
  | tridiagonal

// Returns a shape, and the sides to try for its bands.
fn Form.at(self, scale: Size) -> (Shape, List<Size>) {
  (n, side) = ((1 << 19) * scale * scale, 1040 * scale)
  (rows, columns, reaches): (Size, Size, List<Size>) = match self {
    :two_columns => (n, 2, [1, n])
    :two_rows => (2, n, [1, n])
    :tall => (n / 8, 20, [19, n / 8])
    :wide => (20, n / 8, [19, n / 8])
    :tall_band => (n, 9, [n / 8])
    :wide_band => (9, n, [n / 8])
    :square => (side, side, [side / 2])
    :broad_band => (4 * side, 4 * side, [side / 4])
    :long_band => (n / 32, n / 32, [40])
    :tridiagonal => (n, n, [1])
  }

  (Shape { rows, columns }, reaches)
}

// Chooses each layout in turn, by a number that's the same at every scale. It skips those that
// dwarf their matrix, such as a tridiagonal one in full.
fn each_layout(form: Form, scale: Size) -> Layout {
  (shape, reaches) = form.at(1)
  var numbers = List<Int>()
  for k, layout in model.layouts(shape, reaches) {
    if size_of(layout, shape) < 1 << 22 { numbers.push(k) }
  }

  (scaled, scaled_reaches) = form.at(scale)
  model.layouts(scaled, scaled_reaches)[each(numbers)]
}

fn size_of(layout: Layout, shape: Shape) -> Size {
  layout.size(shape) else panic("the layout suits the shape")
}

// Zeros fit every layout, and make each search go on to the end.
fn make_call(scale: Size, call: Call, form: Form) -> Bool {
  (shape, layout) = (form.at(scale).0, each_layout(form, scale))
  var values = List.filled(size_of(layout, shape), 0.0)
  if call is :refuse {
    last = min(shape.rows, shape.columns) - 1
    if layout.position(shape, last - 1, last) is some(at) { values[at] = 1.0 }
  }

  matrix = Matrix.new(shape, layout, values)
  match call {
    :multiply => matrix.multiply(List.filled(shape.columns, 1.0)).size == shape.rows
    :inspect => matrix.inspect().recommended() == :diagonal
    :convert => matrix.convert(each_layout(form, scale)).shape == shape
    :refuse => {
      target = each_layout(form, scale)
      matrix.check(target) catch _ { return not matrix.inspect().permits(target) }
      true
    }
    :list => matrix.entries().is_empty()
    :list_half => {
      half = matrix.half_entries(Half.all[each(0..2)]) catch _ {
        return shape.rows != shape.columns
      }

      half.is_empty()
    }
    :build => {
      list = List.filled_by(20_000 * scale * scale, k => Entry {
        row: k * 7919 % shape.rows,
        column: k * 104_729 % shape.columns,
        value: 0.0,
      })

      Matrix.inspect_entries(shape, list).permits(layout)
        and Matrix.from_entries(shape, list, layout) == matrix
    }
    :scale => matrix.scale_rows(List.filled_by(shape.rows, i => F64(i))) == matrix
  }
}
