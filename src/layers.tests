import ./grid { Shape }

// Indexes wrap around, so that each step does something.
type Step = insert(u8, Shape) | remove(u8) | reshape(u8, Shape) | move(u8, u8)
type Count = Int where 1 <= it <= 3

fn expect_to_show(layers: Layers, shapes: [Shape]) {
  expect layers.regions == shapes.map(shape => shape.region())
  var covered = Set<Point>()
  for index, shape in shapes {
    expect layers.shows(index) == shape.points().any(point => not covered.has(point))
    covered.extend(shape.points())
  }
}

test "a layer shows just when it has a point that none above it has, after any changes" (
  first: List<Shape>,
  steps: List<Step>,
  size: Count,
) {
  var layers = Layers.new(), stack = first.map(shape => (shape, true))
  for some_steps in steps.chunks(size) {
    for step in some_steps {
      match step {
        :insert(at, shape) => stack.insert(at % (stack.size + 1), (shape, true))
        _ if stack.is_empty() => {}
        :remove(at) => stack.remove(at % stack.size)
        :reshape(at, shape) => stack[at % stack.size] = (shape, true)
        :move(from, to) => {
          (shape, _) = stack.remove(from % stack.size)
          stack.insert(to % (stack.size + 1), (shape, true))
        }
      }
    }

    layers.update(stack.map(layer => layer.0.region()), stack.map(layer => layer.1))
    expect_to_show(layers, stack.map(layer => layer.0))
    for edit layer in stack { layer.1 = false }
  }
}

test "wrong marks don't change the answer" (stacks: List<List<(Shape, Bool)>>) {
  var layers = Layers.new()
  for stack in stacks {
    layers.update(stack.map(layer => layer.0.region()), stack.map(layer => layer.1))
    expect_to_show(layers, stack.map(layer => layer.0))
  }
}
