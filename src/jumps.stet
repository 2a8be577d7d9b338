// The further ssh commands by which a first hop's ssh reaches its host, under `ProxyJump` or
// `ProxyCommand`. They end with the hop, so nothing else may come to depend on their connections.
// ssh passes none of its options on to them, so the keeper spells them out, with
// `ControlMaster=no`. That still lets them use a connection that the user has open.
import shlex

// An ssh command as a `ProxyCommand` has it: for the shell, and with tokens such as %h.
pub data Jump { program: Text, arguments: Text }

// `settings` is what `ssh -G` printed.
pub fn setting(name: Str, settings: Str) -> Text? {
  settings.lines().filter_map(line => "{try line.strip_prefix("{name} ")}").first()
}

// The ssh that `starter` would start with these settings. Returns none if it starts none, or starts
// some other program.
pub fn Jump.of(settings: Str, starter: Str = "ssh") -> Jump? {
  if setting("proxyjump", settings) is some(hosts) {
    return Jump { program: starter, arguments: arguments_for(hosts) }
  }

  command = try setting("proxycommand", settings)
  program = try command.words().first()
  if program != "ssh" and not program.ends_with("/ssh") { return none }
  Jump { program, arguments: command.trim().trim_prefix(program).trim() }
}

// As ssh would write them for a list such as "outer,ann@[10.0.0.5]:2222".
fn arguments_for(hosts: Str) -> Text {
  var arguments = "", last = hosts
  if last.cut_last(',') is (earlier, some(rest)) {
    arguments.add("-o ProxyJump={earlier} ")
    last = rest
  }

  if last.cut_last('@') is (user, some(rest)) {
    arguments.add("-l {user} ")
    last = rest
  }

  if not last.ends_with("]") and last.cut_last(':') is (rest, some(number)) {
    arguments.add("-p {number} ")
    last = rest
  }

  "{arguments}-W '[%h]:%p' {last.trim_prefix("[").trim_suffix("]")}"
}

const starts_another_command = ascii_set("|&;(`")

// No option can override a `-J`, and ssh passes a `-F` on to the next jump, which the keeper
// doesn't.
const hard_flags = ascii_set("JF")

// A command that prints this jump's own settings, given those of the ssh that starts it. Returns
// none if that could run something else too, or if the jumps beyond it have to be left as they are.
pub fn Jump.settings_words(self, settings: Str) -> List<Text>? {
  if @arguments.find_in(starts_another_command) is not none { return none }
  for word in @arguments.words() {
    if word.starts_with("-") and word.find_in(hard_flags) is not none { return none }
  }

  ["/bin/sh", "-c", "exec {@program} -G {try fill_in(@arguments, settings)}"]
}

fn fill_in(arguments: Str, settings: Str) -> Text? {
  var filled = "", rest = arguments
  while rest.cut('%') is (before, some(after)) {
    value: Text? = match try after.get(0) {
      '%' => "%"
      'h' => setting("hostname", settings)
      'k' => setting("hostkeyalias", settings) else setting("host", settings)
      'n' => setting("host", settings)
      'p' => setting("port", settings)
      'r' => setting("user", settings)
      else => none
    }

    filled.add("{before}{try value}")
    rest = after[1..]
  }

  filled + rest
}

// The options for an ssh that starts the first of these jumps, which starts the next, and so on.
pub fn options_for(jumps: [Jump]) -> List<Text> {
  var so_far = List<Text>()
  for jump in reverse jumps {
    // The later jumps' tokens aren't for this jump's starter to fill in.
    passed_on = so_far.map(option => "-o {shlex.quote(option).replace("%", "%%")} ").join("")
    so_far = [
      "ProxyUseFdpass=no",
      "ProxyCommand={jump.program} -o ControlMaster=no {passed_on}{jump.arguments}",
    ]
  }

  so_far
}
