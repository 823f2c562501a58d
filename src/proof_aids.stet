// The rules about saving are the claims on `refresher.run`, which cover all that it calls. These
// say what each step of a run does to keep them, so that the prover can take the steps one at a
// time. A claim that uses one of these adds no rule.
import ./catalog { Catalog }
import ./plan { Plan }
import ./state_folder { StateFolder }

// What a step may save, given the catalog that it began with.
pub spec fn may_save(saved: Catalog, began_with: Catalog, plan: Plan) -> Bool {
  saved.is_no_older_than(began_with) and plan.has_settled(saved)
}

// The step has saved each of these sets, or a later one for its satellite.
pub spec fn has_saved(held: Catalog) -> Bool {
  any StateFolder.save(_, saved) returned _ { saved.is_no_older_than(held) }
}
