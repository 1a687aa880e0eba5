// What is saved for each host, guest and model.
part of state

// Only an admitted host counts toward the baseline. A suspended one was admitted, until it reported
// a processor that would strand a guest or a held model, or showed a loss in a rejected report.
// One in maintenance was admitted, until an operator took it out.
pub type Status is Json = candidate | admitted | suspended | maintenance

pub data Host {
  status: Status = :candidate,
  report: SavedReport? = none,
  rejected: SavedRejection? = none,  // why its latest well-formed report isn't the saved one
  key_id: Text? = none,              // the key that its agent sends reports with
  agent_url: Text? = none,           // where its agent can be asked for one
} where status is :candidate or report is not none

// Returns none unless the host is in the pool.
pub fn Host.admitted_cpu(self) -> Frozen<Cpu>? {
  if @status is :admitted { @report?.cpu } else { none }
}

pub data SavedReport { cpu: Frozen<Cpu>, at: Moment }
pub data SavedRejection { reason: Rejection, at: Moment }

// A guest has a row for as long as it's running. `model` names the one that it was started on.
pub data Guest { cpu: Cpu, started_at: Moment, model: Text? = none }

pub Guest is store.Row {
  version = 2
  fn upgrade(take old: GuestV1) -> Guest {
    Guest { cpu: Cpu { features: old.features }, started_at: old.started_at }
  }
}

data GuestV1 { features: Features, started_at: Moment }
pub GuestV1 is store.Row

// A named processor that guests can be started on. One that's held counts as a running guest does.
pub data CpuModel { cpu: Cpu, held: Bool = false }

fn CpuModel.held_cpu(self) -> Cpu? {
  if @held { @cpu } else { none }
}
