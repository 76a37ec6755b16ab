// The command line.
import cli
import io
import system
import ./choices { after_choice }
import ./clashes { has_rival }
import ./cleanup
import ./concessions { Side }
import ./plan { Plan }
import ./product { Group, Product }
import ./register
import ./report
import ./reversals { find_reversals }
import ./scopes { Scope, assets_in }
import ./store
import ./winners { Winner, find_winners }

// Folds the winners of finished experiments into a product's default assets.
data Options { command: Command }

type Command =
  // say what a cleanup would do, and change nothing
  | preview(product: cli.File)
  // promote the safe winners, and retire the variants that can go
  | apply(product: cli.File)
  // settle a clash in favor of this experiment, or of "default"
  | choose(product: cli.File, path: Text, experiment: Text)
  // list the files that a variant, or "default", sees
  | show(product: cli.File, group: Text, ShowOptions)

data ShowOptions {
  after: Bool,        // as it would be after the cleanup
  experiment: Text?,  // only those in this running experiment's scope
}

Options is cli.Cli { command as "COMMAND" }
ShowOptions is cli.Cli { experiment as "--experiment NAME" }

// A request that can't be met, with the message for the user.
data Refused { message: Text }

// Returns what to print.
fn run(command: Command) -> Text {
  match command {
    :preview(folder) => preview(folder.path())
    :apply(folder) => apply(folder.path())
    :choose(folder, path, experiment) => choose(folder.path(), path, experiment)
    :show(folder, group, options) => show(folder.path(), group, options)
  }
}

fn preview(folder: Path) -> Text {
  claim never uses files except [files.read, io.Folder.lock]

  snapshot = store.read_snapshot(folder)
  plan = Plan(snapshot.product)
  clearing = snapshot.register.clearing
  report.cleanup(snapshot.product, plan, clearing)
    + "Preview only. Applying it would leave {report.totals(plan, clearing)}.\n"
}

fn apply(folder: Path) -> Text {
  claim never uses files except [store.change, cleanup.carry_out]

  store.change(folder, (edit session) => {
    plan = Plan(session.product)
    clearing = session.register.clearing
    output =
      report.cleanup(session.product, plan, clearing) + "Done: {report.totals(plan, clearing)}.\n"
    cleanup.carry_out(edit session, plan)
    output
  })
}

fn choose(folder: Path, path: Str, name: Str) -> Text {
  claim never uses files except [store.change, store.Session.save_register]

  store.change(folder, (edit session) => {
    product = session.product
    winners = find_winners(product)
    side = find_side(product, winners, name)
    require_clash(product, winners, side, path)
    output = report.choice(product, side, path)
    session.save_register(after_choice(session.register, product, winners, side, path))
    output
  })
}

// If a finished experiment is named `default`, the name means that experiment.
fn find_side(product: Product, winners: [Winner], name: Str) -> Side {
  claim if succeeds and result is :winner(chosen) {
    any winner in winners { identical(winner, chosen) }
  }

  for winner in winners {
    if product.experiments[winner.experiment].name == name { return :winner(winner) }
  }

  if name == register.default_name { return :defaults }
  fail Refused { message: "there's no finished experiment \"{name}\"" }
}

// Refuses a choice that would settle nothing.
fn require_clash(product: Product, winners: [Winner], side: Side, path: Str) {
  match side {
    :winner(chosen) => {
      if has_rival(chosen, winners, path) or find_reversals(product, chosen).has(path) { return }
      name = product.experiments[chosen.experiment].name
      fail Refused { message: "the winner of \"{name}\" has no clash at \"{path}\"" }
    }
    :defaults => {
      if winners.any(winner => find_reversals(product, winner).has(path)) { return }
      fail Refused { message: "no winner clashes with the defaults at \"{path}\"" }
    }
  }
}

fn show(folder: Path, name: Str, options: ShowOptions) -> Text {
  claim never uses files except [files.read, io.Folder.lock]

  product = store.read_snapshot(folder).product
  group = find_group(product, name)
  scope = if options.experiment is some(running) {
    find_scope(product, running, group)
  } else {
    none
  }

  if not options.after {
    return report.view(product, assets_in(scope, product.view(group)))
  }

  assets = Plan(product).view_after(product, group)
    else fail Refused { message: "the cleanup would retire \"{name}\"" }
  report.view(product, assets_in(scope, assets))
}

// Returns the scope of the running experiment with this name, which has to have the group.
fn find_scope(product: Product, name: Str, group: Group) -> Scope {
  experiment = product.experiments.first_where(own => own.name == name and own.stage is :running)
    else fail Refused { message: "there's no running experiment \"{name}\"" }
  if not experiment.groups.has(group) {
    fail Refused { message: "\"{product.name_of(group)}\" isn't one of the groups of \"{name}\"" }
  }

  experiment.scope
}

fn find_group(product: Product, name: Str) -> Group {
  if name == register.default_name { return none }
  at = product.variants.find_where(variant => variant.name == name)
    else fail Refused { message: "there's no variant \"{name}\"" }
  at
}

fn report_error(exit_code: u8, message: Str) -> u8 {
  io.report(exit_code, "expfold: {system.unquoted_line(message)}")
}

fn main() -> u8 {
  options = cli.read<Options>("expfold") catch e { return cli.report(e) }
  output = run(options.command) catch e {
    return match e {
      Refused(refused) => report_error(1, refused.message)
      register.Invalid(invalid) => report_error(1, "{store.register_name}: {invalid.message}")
      io.Error(failure) => report_error(1, failure.unquoted())
    }
  }

  io.with_stdout(add => add(output)) catch e { return report_error(3, "output was lost: {e}") }
  0
}
