// Writes a plan, which is the text that words a list's steps. It makes them on the list one after
// another, to see what each should say.
import cli
import ./legacy { CName }
import ./moves
import ./order { Name }
import ./plan_lines { Totals, Wording }
import ./quoting { quoted, spells }
import ./rope { Rope }
import ./steps { Step, after_step, after_steps }

pub data Options {
  blocks: Bool,  // move neighbors together where they can be dragged as one
  undo: Bool,    // list the way back from the new order
}

pub Options is cli.Cli

// Whether the step is within `list`, and names its first item and the one that's then above it.
pub spec fn is_true_of(said: Wording, list: [CName]) -> Bool {
  step = said.step
  step.is_within(list.size)
    and spells(said.item.bytes, list[step.from])
    and if said.above is some(name) {
      step.to > 0 and spells(name.bytes, after_step(list, step)[step.to - 1])
    } else {
      step.to == 0
    }
}

// `list` is as it stands just before the step.
pub fn wording(list: Rope<CName>, step: Step) -> Wording {
  claim result.step == step
  claim if step.is_within(list.items().size) { is_true_of(result, list.items()) }

  item = quoted(list.item(step.from))
  if step.to == 0 { return Wording { step, item, above: none } }

  // An item that the step passes on its way down is still below the step's own items.
  above = if step.to <= step.from { step.to - 1 } else { step.to - 1 + step.count }
  Wording { step, item, above: quoted(list.item(above)) }
}

pub fn make(edit list: Rope<CName>, step: Step) {
  claim if step.is_within((old list).items().size) {
    list.items() == after_step((old list).items(), step)
  }

  run = list.cut(step.from, step.from + step.count)
  list.paste(step.to, run)
}

fn totals(steps: [Step], size: Int) -> Totals {
  Totals { steps: steps.size, moved: steps.sum(step => Int(step.count)), size }
}

fn chosen_steps(names: [Name], options: Options) -> List<Step> {
  // Made one at a time, the steps give the new order, and the undo steps give the saved list back.
  claim steps.are_within(result, names.size)
  claim if not options.undo { after_steps(names, result) == order.in_new_order(names) }
  claim if options.undo { after_steps(order.in_new_order(names), result) == names }

  // Every other way has to touch at least as many items.
  claim every others: List<Int> {
    if moves.can_stay(names, others) { steps.moved_by(result) <= names.size - others.size }
  }

  singles = steps.single_steps(names)
  forward = if options.blocks { steps.in_blocks(singles) } else { singles }
  if options.undo { steps.undone(forward) } else { forward }
}

fn as_rope(names: [Name]) -> Rope<CName> { rope.from_list(names.map(name => name.bytes)) }

pub fn write_plan<E>(names: [Name], options: Options, add: fn([u8]) fails E) {
  steps = chosen_steps(names, options)
  var list = if options.undo { as_rope(order.in_new_order(names)) } else { as_rope(names) }
  for at, step in steps {
    add("{wording(list, step).line(at + 1)}\n")
    make(edit list, step)
  }

  add("{totals(steps, names.size).line()}\n")
}
