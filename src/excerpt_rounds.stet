// Does a large package's later rounds in an excerpt, and puts their results back in the whole.
//
// The rounds stop at anything that only the whole package can decide: a new variant, the name of a
// new import, or a change that the excerpt's stubs may not reflect.
import ./catalog { Catalog }
import ./excerpts { Extent }
import ./job { Job }
import ./progress { Progress }
import ./rewriting
import ./rounds { Whole }
import ./sentinels { Sentinels }
import ./survey { Survey }
import ./syntax { Package }

// The rounds in one excerpt. Nothing here lasts unless their results pass the checks in the whole.
type Trial {
  job: read Job,
  catalog: read Catalog,
  whole: Whole,
  whole_sentinels: Set<Text>,  // Code that the excerpt leaves out may assign to any others.
  package: Package,
  survey: Survey,
  progress: Progress,
}
  claim @survey.describes(@package) and @whole.survey.describes(@whole.package)
  claim @survey.heeds(@whole.survey)

// Returns the whole package after those rounds, and the progress by then. It's none if the package
// needs no excerpt, or no round changed it. It fails if the results don't pass the checks.
pub fn run(
  job: Job,
  catalog: Catalog,
  whole: Whole,
  progress: Progress,
  extent: Extent,
) -> (Package, Progress)? {
  proved require whole.survey.describes(whole.package)

  if whole.survey.calls(whole.package).is_empty() { return none }
  (excerpt, package) = try excerpts.cut(whole.package, whole.survey, extent)
  var trial = Trial {
    job,
    catalog,
    whole,
    whole_sentinels: sentinel_names(job, whole.package, whole.survey),
    survey: Survey.of(package, job.names, job.conditional_files, catalog.names, whole.survey),
    package,
    progress,
  }

  if not trial.expand_all() { return none }
  edits = excerpt.edits(whole.package, excerpts.declarations(trial.package))
  (rewriting.apply(whole.package, edits), trial.progress)
}

// Does as many rounds as it can, and returns whether any changed the excerpt.
fn Trial.expand_all(edit self) -> Bool {
  var has_changed = false
  outlook = @outlook()
  while @catalog.serves_all(@package, @survey) and @outlook() == outlook and @expand() {
    has_changed = true
  }

  has_changed
}

// Does one round, and returns whether it changed anything.
fn Trial.expand(edit self) -> Bool {
  if @job.may_fold {
    sentinels = Sentinels.of(@package, @survey, @job.unchecked).among(@package, @whole_sentinels)
    @progress.note_failures(@package, @survey, sentinels)
  }

  :changed(package, plans) = rounds.run(
    @package,
    @survey,
    proof_only(@whole),
    @progress.known,
    may_import: false,
  ) else return false
  @progress.note_done(@package, @survey, @catalog, plans)
  @survey = Survey.of(package, @job.names, @job.conditional_files, @catalog.names, @whole.survey)
  @package = package
  true
}

// If either of these changes, what the excerpt took over from the whole may be out of date.
fn Trial.outlook(self) -> (Size, Set<Text>) {
  quiet_count = @package.functions().count(function => @survey.effects.is_quiet(function))
  (quiet_count, sentinel_names(@job, @package, @survey))
}

fn sentinel_names(job: Job, package: Package, survey: Survey) -> Set<Text> {
  if not job.may_fold { return Set() }
  Set.of(Sentinels.of(package, survey, job.unchecked).tests.keys().map(name => name.text))
}
