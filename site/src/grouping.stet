// Which collections the samples in the server's lists belong to.
import ../../src/collections { ShownCollection }
import ../../src/plans { ShownPlan }
import ../../src/samples { OpenSample }

pub fn plan_of(draft_id: Text, among: [ShownPlan]) -> ShownPlan? {
  among.first_where(it => it.plan.draft_ids.has(draft_id))
}

// Gives each once, in the order that they opened.
pub fn collections_of(open: [OpenSample]) -> List<ShownCollection> {
  Map.of(open.filter_map(it => it.collection), it => (it.id, it)).values()
}
