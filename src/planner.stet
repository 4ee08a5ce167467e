// Simulates each layout that the search proposes, until one feeds the whole casting.
import ./casting { Casting }
import ./job { Job }
import ./riser { Riser }
import ./search { Search }
import ./thermal { Mesh }
import ./trial { Trial }

pub type Outcome = planned(Trial) | stuck(Search)

pub fn plan(job: Job, casting: Casting, mesh: Mesh, sweep_limit: Size) -> Outcome {
  bare = simulate(job, casting, mesh, []) else panic("with no risers, none can freeze too early")
  var search = Search.new(job, casting, sweep_limit, bare)
  while search.propose() is some(risers) {
    trial = simulate(job, casting, mesh, risers) else continue
    if trial.cut_off.is_empty() { return :planned(trial) }
    if search.learn(trial) {
      left = search.best.cut_off.size
      Log.line("simulation {search.tried_count()}: {left} of {casting.cells.size} cells cut off")
    }
  }

  :stuck(search)
}

fn simulate(job: Job, casting: Casting, mesh: Mesh, risers: [Riser]) -> Trial? {
  Trial.judge(casting.cells, job.margin_seconds, risers, mesh.simulate(casting.grid, risers))
}
