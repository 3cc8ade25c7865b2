// What's on the workbench, which the browser keeps between visits.
import json { Json }
import ./tooth { Cut, Tooth, blocks }

// `fitted` is on the tires. `own` is the tooth as she last carved it, which a pattern leaves alone.
pub data Bench { fitted: Tooth = blocks, own: Tooth? = none }
Bench is Json

pub fn Bench.carve(edit self, from: Cut, to: Cut) {
  before = copy @fitted
  @fitted.carve(from, to)
  if @fitted != before { @own = @fitted }
}
