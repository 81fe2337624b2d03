// What the rounds so far have done, and what they've learned about the wrappers.
//
// It all goes by the wrappers' names, so it outlasts any edit, and means the same in an excerpt.
import ./catalog { Catalog }
import ./expansion { Plan }
import ./failures { Failure }
import ./sentinels { Sentinels }
import ./survey { Survey }
import ./syntax { Package }
import ./tally { Tally }
import ./variants { Variant }

pub type Progress {
  pub readonly expanded: Tally = Tally(),
  pub readonly folded: Tally = Tally(),

  // These are remembered, since a return may not look like a failure once it's been copied.
  pub readonly known: Set<Failure> = Set(),

  // The wrappers and variants that flags may have taken early returns from.
  had_returns: Set<Text> = Set(),
}

pub fn Progress.new() -> Progress { Progress {} }

pub fn Progress.note_variant(edit self, package: Package, survey: Survey, variant: Variant) {
  if failures.has_early_return(package, survey.bodies[variant.original])
      or @had_returns.has(survey.wrappers[variant.original].name) {
    @had_returns.add(variant.name)
  }
}

// A round folds only the calls whose wrappers' failures have been noted.
pub fn Progress.note_failures(edit self, package: Package, survey: Survey, sentinels: Sentinels) {
  @known.extend(failures.find(package, survey, sentinels, @had_returns))
}

// `package` is as it was before the plans were carried out.
pub fn Progress.note_done(
  edit self,
  package: Package,
  survey: Survey,
  catalog: Catalog,
  plans: [Plan],
) {
  for plan in plans {
    if plan.only_prepares { continue }
    called = survey.name_called(package, plan.call)
    host = survey.wrappers.get(plan.call.top)?.name else ""
    origin = catalog.names.get(host)?.wrapper else host
    @expanded.add(called, host, origin)
    if plan.is_folded { @folded.add(called, host, origin) }

    // That wrapper may have new early returns.
    if failures.wrapper_ending_in(package, survey, plan.call) is some(function) {
      name = survey.wrappers[function].name
      @known.retain(failure => failure.wrapper != name)

      // Or it would have had them, but for flags.
      copied = survey.wrappers[survey.copied_for(package, plan.call)]
      if @had_returns.has(copied.name) { @had_returns.add(name) }
    }
  }
}
