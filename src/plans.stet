// Words a plan's steps, by making them on the list one after another.
import cli
import ./order { Name }
import ./plan_lines { Totals, Wording }
import ./quoting { quoted }
import ./rope { Rope }
import ./steps { Step }

pub data Options {
  blocks: Bool,  // move neighbors together where they can be dragged as one
  undo: Bool,    // list the way back from the new order
}

pub Options is cli.Cli

// `list` is as it stands just before the step.
pub fn wording(list: Rope<Name>, step: Step) -> Wording {
  item = quoted(list.item(step.from).bytes)
  if step.to == 0 { return Wording { step, item, above: none } }

  // An item that the step passes on its way down is still below the step's own items.
  above = if step.to <= step.from { step.to - 1 } else { step.to - 1 + step.count }
  Wording { step, item, above: quoted(list.item(above).bytes) }
}

pub fn make(edit list: Rope<Name>, step: Step) {
  run = list.cut(step.from, step.from + step.count)
  list.paste(step.to, run)
}

fn totals(plan: [Step], size: Int) -> Totals {
  Totals { steps: plan.size, moved: plan.sum(step => Int(step.count)), size }
}

fn chosen_steps(names: [Name], options: Options) -> List<Step> {
  singles = steps.single_steps(names)
  forward = if options.blocks { steps.in_blocks(singles) } else { singles }
  if options.undo { steps.undone(forward) } else { forward }
}

pub fn write_plan<E>(names: [Name], options: Options, add: fn([u8]) fails E) {
  plan = chosen_steps(names, options)
  var list = if options.undo {
    rope.from_list(order.in_new_order(names))
  } else {
    rope.from_list(names)
  }

  for at, step in plan {
    add("{wording(list, step).line(at + 1)}\n")
    make(edit list, step)
  }

  add("{totals(plan, names.size).line()}\n")
}
