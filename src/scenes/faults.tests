// What a generated test can make go wrong during a run.
import tasks
import server/scenarios {
  HostProcess, PeerResponse, Peers, main_host, move_clock, set_peer, start_command, wait,
}
import ./fake_stores { FakeStores, Radio }

with scenarios

with Peers = FakeStores.new()

// A simulation seldom mixes three kinds by itself, so these are set by hand. A reply is lost by
// coming after the run has stopped waiting for it.
pub table Trouble | response: PeerResponse {
  lost_request    | :stall
  late_request    | :late(10s)
  slow            | :slow(2s)
  lost_reply      | :slow(20s)
  outage          | :down
  error           | :status(500)
  crash           | :ok
  power_loss      | :ok
  clock_jump      | :ok
}

pub table Target | peer: Str {
  first          | "north-1"
  second         | "north-2"
  gateway        | "north-gateway"
}

// It's timed to meet the start of a run, its grace period or its rises.
pub type Onset = Int where 0 <= it <= 70
pub type Seconds = Int where 1 <= it <= 60

pub data Fault { trouble: Trouble, target: Target, onset: Onset, lasts: Seconds }

fn Fault.strike(self, run: HostProcess) {
  wait(1s * @onset)
  match @trouble {
    :crash => if run.exit_code() is none { run.signal(:kill) }
    :power_loss => main_host().power_loss()
    :clock_jump => {
      move_clock(1m * (@lasts - 30))
      Peers.allow_for_clock_jump(1m * (@lasts - 30))
    }
    else => {
      set_peer(@target.peer, @trouble.response, optional: true)
      wait(1s * @lasts)
      set_peer(@target.peer, :ok)
    }
  }
}

// Returns the exit code of a run that has had all of the faults.
pub fn run_with_faults(arguments: Str, faults: [Fault]) -> Int {
  run = start_command(arguments)
  _ = tasks.map(faults, fault => fault.strike(run))
  run.wait_for_exit(10m) else panic("the run didn't end")
}

// How a run fares once it has started. A blind one can't read the store.
pub type Fate = goes_on | killed | interrupted | blind

pub fn Fate.stores_file(self) -> Str {
  if self is :blind { "blind.json" } else { "north.json" }
}

pub fn Fate.strike(self, run: HostProcess) {
  if run.exit_code() is not none { return }
  if self is :killed { run.signal(:kill) }
  if self is :interrupted { run.signal(:int) }
}

pub table Health | radio: Radio | confirms: Bool {
  good           | :works       | true
  sluggish       | :slow(20s)   | true
  too_late       | :slow(150s)  | false
  mute           | :mute        | false
}
