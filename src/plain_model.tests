// A plain model of SPEC.md and NOTES.md, which shares no code with the server. agreement.tests
// compares the two.

// There are four features, two to a leaf, and three hosts, guests and CPU models, so that steps
// often meet.
pub type Number = Int where 0 <= it < 4
pub type Slot = Int where 0 <= it < 3
pub type Level = Int where 0 <= it < 3
pub type Rules = List<(Number, Number)> where it.size <= 3

pub const numbers: List<Int> = [0, 1, 2, 3]

pub fn leaf_of(number: Int) -> Int { number / 2 }

// A catalog. It always has leaf 0 and the limit "top".
pub data Setup {
  rules: Rules = [],
  lacks_leaf_1: Bool = false,
  leaf_1_needs: Level? = none,
  max_top: Level? = none,
  has_width: Bool = false,
  is_rotated: Bool = false,  // which gives each name to another feature
  is_renamed: Bool = false,  // which has none of the same names
}

pub fn Setup.leaves(self) -> List<Int> {
  if @lacks_leaf_1 { [0] } else { [0, 1] }
}

pub fn Setup.limits(self) -> List<Text> {
  if @has_width { ["top", "width"] } else { ["top"] }
}

pub fn Setup.knows(self, number: Int) -> Bool { @leaves().has(leaf_of(number)) }

// Feature 3 never has a name.
pub fn Setup.name_of(self, number: Int) -> Text? {
  if number == 3 or not @knows(number) { return none }
  "{if @is_renamed { "new" } else { "f" }}{if @is_rotated { (number + 1) % 3 } else { number }}"
}

pub data Processor {
  leaves: List<Int> = [],
  features: List<Int> = [],
  limits: Map<Text, Int> = Map(),
}

pub fn Processor.limit(self, name: Str) -> Int { @limits.get(name) else 0 }

pub fn Processor.fits(self, offered: Processor) -> Bool { @beyond(offered) == Processor {} }

// The features that this has and `offered` lacks, and the limits that it has more of.
pub fn Processor.beyond(self, offered: Processor) -> Processor {
  Processor {
    features: @features.filter(n => not offered.features.has(n)),
    limits: Map.of_pairs(@limits.filter_map((name, value) => {
      if value > offered.limit(name) { (name, value) } else { none }
    })),
  }
}

// Returns the code and the field of the error, if this catalog rejects the report.
pub fn Setup.rejection_of(self, sent: Processor) -> (Text, Text)? {
  if sent.leaves.first_where(leaf => not @leaves().has(leaf)) is some(unknown) {
    return ("unknown_leaf", "leaves.leaf{unknown}")
  }

  if @max_top is some(most) and sent.limit("top") > most { return ("limit_too_high", "limits.top") }
  if sent.limits.has("width") == @has_width { return none }
  (if @has_width { "missing_limit" } else { "unknown_limit" }, "limits.width")
}

fn Setup.has_names_for(self, wanted: Processor) -> Bool {
  wanted.features.all(n => @knows(n)) and wanted.limits.all((name, _) => @limits().has(name))
}

fn Setup.shows_less(self, sent: Processor, saved: Processor) -> Bool {
  compared = saved.features.filter(n => @knows(n) or sent.leaves.has(leaf_of(n)))
  compared.any(n => not sent.features.has(n))
    or saved.limits.any((name, value) => sent.limits.has(name) and sent.limit(name) < value)
}

pub data Model {
  setup: Setup = Setup {},
  reports: Map<Int, Processor> = Map(),
  rejections: Map<Int, (Text, Text)> = Map(),
  statuses: List<Text> = ["candidate", "candidate", "candidate"],
  guests: Map<Int, Processor> = Map(),
  started_on: Map<Int, Int> = Map(),  // a guest's CPU model, if it has one
  cpu_models: Map<Int, Processor> = Map(),
  held: Set<Int> = Set(),
}

pub fn Model.pool(self) -> List<Processor> {
  [0, 1, 2].filter(host => @statuses[host] == "admitted").map(host => @reports[host])
}

fn Setup.baseline_of(self, pool: [Processor]) -> Processor {
  if pool.is_empty() { return Processor {} }

  limits = Map.of(@limits(), name => (name, pool.map(host => host.limit(name)).sorted()[0]))
  var kept = numbers.filter(n => @knows(n) and pool.all(host => host.features.has(n)))
  if @leaf_1_needs is some(top) and limits["top"] < top { kept.retain(n => leaf_of(n) != 1) }
  for _ in numbers {
    kept = kept.filter(n => @rules.all(((feature, required)) => feature != n or kept.has(required)))
  }

  Processor { leaves: @leaves(), features: kept, limits }
}

pub fn Model.baseline(self) -> Processor { @setup.baseline_of(@pool()) }

pub data Victims { guests: List<Int> = [], cpu_models: List<Int> = [] }

pub fn Victims.is_empty(self) -> Bool { self == Victims {} }

pub fn Victims.code(self) -> Text {
  if @guests.size > 0 { "would_strand_guests" } else { "would_strand_models" }
}

fn Model.victims_of(self, offered: Processor) -> Victims {
  Victims {
    guests: @guests.keys().sorted().filter(guest => not @guests[guest].fits(offered)),
    cpu_models: @held.keys().sorted().filter(held => not @cpu_models[held].fits(offered)),
  }
}

pub fn Model.stranded(self) -> Victims {
  if @pool().is_empty() { Victims {} } else { @victims_of(@baseline()) }
}

// What's on offer: the baseline with a fourth host, which is the best that could report.
pub fn Model.offer(self) -> Processor {
  top = if @setup.max_top is some(most) { Int(most) } else { 0xffff_ffff }
  limits = Map.of_pairs([(Text("top"), top), ("width", 0xffff_ffff)])
  @setup.baseline_of(@pool() + [Processor { features: numbers, limits }])
}

pub fn Model.stranded_under(self, setup: Setup) -> Victims {
  @victims_of(Model { ..self, setup }.offer())
}

// The features whose names this catalog gives to others.
fn Model.moved_by(self, setup: Setup) -> List<Int> {
  numbers.filter(n => {
    @setup.name_of(n) is some(name)
      and numbers.any(other => other != n and setup.name_of(other) == name)
  })
}

fn Model.users_of(self, features: [Int]) -> Victims {
  Victims {
    guests: @guests.keys()
      .sorted()
      .filter(guest => @guests[guest].features.any(n => features.has(n))),
    cpu_models: @held.keys()
      .sorted()
      .filter(held => @cpu_models[held].features.any(n => features.has(n))),
  }
}

pub fn Model.misnamed_under(self, setup: Setup) -> Victims { @users_of(@moved_by(setup)) }

pub fn Model.moved_names_in_use(self, setup: Setup) -> List<Text> {
  in_use = @moved_by(setup).filter(n => not @users_of([n]).is_empty())
  in_use.filter_map(n => @setup.name_of(n)).sorted()
}

pub fn Model.is_available(self, wanted: Processor) -> Bool {
  not @pool().is_empty() and wanted.fits(@offer())
}

pub fn Model.hosts_blocking(self, wanted: Processor) -> List<Int> {
  admitted = [0, 1, 2].filter(host => @statuses[host] == "admitted")
  admitted.filter(host => not wanted.fits(@setup.baseline_of([@reports[host]])))
}

pub fn Model.with_admitted(self, host: Int) -> Model {
  var next = copy self
  next.statuses[host] = "admitted"
  next
}

// The error that stops this host from being compared or joining, whatever guests run.
pub fn Model.obstacle(self, host: Int) -> Text? {
  saved = @reports.get(host) else return "no_report"
  if @statuses[host] == "admitted" { return none }
  if @rejections.has(host) or @setup.rejection_of(saved) is not none { return "report_outdated" }
  none
}

fn Model.is_needed(self, host: Int) -> Bool {
  @statuses[host] == "admitted" and @pool().size == 1 and not @guests.is_empty()
}

// This and the methods below return the status that the server should reply with.
pub fn Model.report(edit self, host: Int, sent: Processor, extra_field: Text?) -> Int {
  unknown = extra_field.map(name => (Text("unknown_field"), name))
  if (unknown else @setup.rejection_of(sent)) is some(rejection) {
    @rejections[host] = rejection
    if @statuses[host] == "admitted" and @setup.shows_less(sent, @reports[host]) {
      @statuses[host] = "suspended"
    }

    return 422
  }

  @reports[host] = sent
  _ = @rejections.swap_remove(host)
  if not @stranded().is_empty() { @statuses[host] = "suspended" }
  200
}

pub fn Model.admit(edit self, host: Int) -> Int {
  if @statuses[host] == "maintenance" { 409 } else { @join(host) }
}

pub fn Model.put_back(edit self, host: Int) -> Int {
  if @statuses[host] == "maintenance" { @join(host) } else { 409 }
}

fn Model.join(edit self, host: Int) -> Int {
  if @obstacle(host) is not none or not @with_admitted(host).stranded().is_empty() { return 409 }
  @statuses[host] = "admitted"
  200
}

pub fn Model.take_out(edit self, host: Int) -> Int {
  if @statuses[host] is "candidate" | "suspended" or @is_needed(host) { return 409 }
  @statuses[host] = "maintenance"
  200
}

pub fn Model.remove(edit self, host: Int) -> Int {
  if @is_needed(host) { return 409 }
  @statuses[host] = "candidate"
  _ = @reports.swap_remove(host)
  _ = @rejections.swap_remove(host)
  204
}

pub fn Model.start(edit self, guest: Int, used: Processor) -> Int {
  if not @setup.has_names_for(used) { return 400 }
  if @guests.has(guest) or not @is_available(used) { return 409 }
  @guests[guest] = used
  201
}

pub fn Model.stop(edit self, guest: Int) -> Int {
  _ = @started_on.swap_remove(guest)
  if @guests.swap_remove(guest) is none { 404 } else { 204 }
}

pub fn Model.start_on(edit self, guest: Int, cpu_model: Int) -> Int {
  used = @cpu_models.get(cpu_model) else return 400
  if @guests.has(guest) or not @is_available(used) { return 409 }
  @guests[guest] = used
  @started_on[guest] = cpu_model
  201
}

// If `wanted` is none, this copies what's on offer.
pub fn Model.add_cpu_model(edit self, cpu_model: Int, wanted: Processor?) -> Int {
  if wanted is some(given) and not @setup.has_names_for(given) { return 400 }
  if @cpu_models.has(cpu_model) or (wanted is none and @pool().is_empty()) { return 409 }
  @cpu_models[cpu_model] = wanted else @offer()
  201
}

pub fn Model.set_held(edit self, cpu_model: Int, held: Bool) -> Int {
  wanted = @cpu_models.get(cpu_model) else return 404
  if held and not wanted.fits(@offer()) { return 409 }
  if held { _ = @held.add(cpu_model) } else { _ = @held.swap_remove(cpu_model) }
  200
}

pub fn Model.delete_cpu_model(edit self, cpu_model: Int) -> Int {
  if @started_on.values().has(cpu_model) { return 409 }
  _ = @held.swap_remove(cpu_model)
  if @cpu_models.swap_remove(cpu_model) is none { 404 } else { 204 }
}

pub fn Model.configure(edit self, setup: Setup) -> Int {
  if not setup.rules.all(((feature, required)) => setup.knows(feature) and setup.knows(required)) {
    return 400
  }

  if not @stranded_under(setup).is_empty() or not @misnamed_under(setup).is_empty() { return 409 }
  @setup = setup
  200
}
