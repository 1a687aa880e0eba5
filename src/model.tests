// Runs generated steps on the pool and on a plain model of the spec, and compares the two.
import ./catalog { Catalog, Dependency, Leaf }
import ./cpu { Feature, Features }
import ./pool
import ./reports { Mask, Report }
import ./state { Guest, Host, State }

// There are two leaves of two features each, and three hosts and guests, so that steps often meet.
type Number = Int where 0 <= it < 4
type Slot = Int where 0 <= it < 3

type Step =
  | report(host: Slot, lacks: Number?, also_lacks: Number?)
  | admit(Slot)
  | replace_host(Slot)
  | start(guest: Slot, feature: Number)
  | stop(Slot)
  | configure(rule: (Number, Number)?, other_rule: (Number, Number)?)

type Model {
  offers: Map<Int, List<Int>> = Map(),
  admitted: List<Int> = [],
  guests: Map<Int, Int> = Map(),
  rules: List<(Number, Number)> = [],
}

fn Model.baseline(self) -> List<Int> {
  if @admitted.is_empty() { return [] }
  var kept = [0, 1, 2, 3].filter(n => @admitted.all(host => @offers[host].has(n)))
  for _ in 0..4 {
    kept = kept.filter(n => @rules.all(((feature, required)) => feature != n or kept.has(required)))
  }

  kept
}

fn Model.strands(self) -> Bool {
  not @admitted.is_empty() and @guests.any((_, feature) => not @baseline().has(feature))
}

fn offered(lacks: Number?, also_lacks: Number?) -> List<Int> {
  var numbers = List<Int>()
  for n in 0..4 {
    if lacks != n and also_lacks != n { numbers.push(n) }
  }

  numbers
}

fn Model.after(self, step: Step) -> Model {
  var next = copy self
  match step {
    :report(host, lacks, also_lacks) => {
      next.offers[host] = offered(lacks, also_lacks)
      if next.strands() { next.admitted.retain(other => other != host) }
    }
    :admit(host) => if @offers.has(host) { next.admitted.push_unique(host) }
    :replace_host(host) => if @admitted != [Int(host)] or @guests.is_empty() {
      next.admitted.retain(other => other != host)
      _ = next.offers.swap_remove(host)
    }
    :start(guest, feature) => if not @admitted.is_empty() and not @guests.has(guest) {
      next.guests[guest] = feature
    }
    :stop(guest) => { _ = next.guests.swap_remove(guest) }
    :configure(rule, other_rule) => { next.rules = [rule, other_rule].filter_map(given => given) }
  }

  if next.strands() { self } else { next }
}

fn feature_of(number: Int) -> Feature { Feature { leaf: "leaf{number / 2}", bit: number % 2 } }

fn features_of(numbers: [Int]) -> Features {
  var features = Features {}
  for number in numbers { features.add(feature_of(number)) }
  features
}

fn catalog_of(rules: [(Number, Number)]) -> Catalog {
  Catalog {
    leaves: Map.of_pairs([("leaf0", Leaf {}), ("leaf1", Leaf {})]),
    dependencies: rules.map(((feature, required)) => Dependency {
      feature: feature_of(feature),
      requires: feature_of(required),
    }),
  }
}

fn take_step(edit state: State, step: Step) {
  match step {
    :report(host, lacks, also_lacks) => {
      masks = features_of(offered(lacks, also_lacks)).masks
      report = Report { leaves: Map.of_pairs(masks.map((leaf, bits) => (leaf, Mask { bits }))) }
      _ = pool.record_report(edit state, "{host}", report, Moment.epoch())
    }
    :admit(host) => { _ = pool.admit(edit state, "{host}") }
    :replace_host(host) => {
      pool.remove_host(edit state, "{host}")
      state.hosts.insert("{host}", Host {})
    }
    :start(guest, feature) => {
      started = Guest { features: features_of([feature]), started_at: Moment.epoch() }
      _ = pool.start_guest(edit state, "{guest}", started)
    }
    :stop(guest) => state.guests.remove("{guest}")
    :configure(rule, other_rule) => {
      _ = pool.configure(edit state, catalog_of([rule, other_rule].filter_map(given => given)))
    }
  }
}

test "the pool agrees with a plain model" (steps: List<Step>) {
  var state = State { catalog: Frozen.of(catalog_of([])) }, model = Model {}
  for host in 0..3 { state.hosts.insert("{host}", Host {}) }

  opening: List<Step> = [:report(0, none, none), :report(1, 0, none), :admit(0)]
  for step in opening + steps {
    take_step(edit state, step) catch refusal { expect refusal.status == 409 }
    model = model.after(step)

    expect state.baseline().features.list() == model.baseline().map(feature_of)
    for slot in 0..3 {
      expect (state.hosts.get("{slot}")?.status == :admitted) == model.admitted.has(slot)
      expect state.guests.has("{slot}") == model.guests.has(slot)
    }
  }
}
