const east = "host east\nuser ann\nhostname 10.0.0.5\nport 22\n"

fn jump(line: Str) -> Jump { Jump.of(line) else panic("it starts an ssh") }

test "a ProxyJump is spelled out as ssh would" {
  expect jump("proxyjump gate").arguments == "-W '[%h]:%p' gate"
  expect Jump.of("proxyjump gate", starter: "/opt/ssh")?.program == "/opt/ssh"
  expect jump("proxyjump [::1]").arguments == "-W '[%h]:%p' ::1"
  expect jump("proxyjump a,b@c:1,ann@corp@[::1]:2222").arguments
    == "-o ProxyJump=a,b@c:1 -l ann@corp -p 2222 -W '[%h]:%p' ::1"
}

test "a ProxyCommand is a jump just if it's ssh" {
  expect jump("proxycommand /bin/ssh\tgate nc %h %p")
    == Jump { program: "/bin/ssh", arguments: "gate nc %h %p" }
  expect Jump.of(east + each("", "proxycommand nc %h %p", "proxycommand autossh -W %h:%p gate"))
    is none
}

test "a jump is asked for its settings with its tokens filled in, if nothing else would run" {
  expect jump("proxycommand ssh -W %h:%p %r@%n-%k 100%%h").settings_words(east)?.last()
    == "exec ssh -G -W 10.0.0.5:22 ann@east-east 100%h"
  rest = each("gate | tee log", "$(pick)", "-qJ outer gate", "-F other gate", "gate %", "gate %é")
  expect jump("proxycommand ssh {rest}").settings_words(east) is none
}

test "each jump gets the options for the next, whose tokens are kept for it" {
  expect options_for([]) == []
  expect options_for([
    jump("proxycommand ssh -W %h:%p gate"),
    jump("proxycommand ssh -W %h:%p outer"),
  ])
    == [
      "ProxyUseFdpass=no",
      "ProxyCommand=ssh -o ControlMaster=no -o 'ProxyUseFdpass=no'"
        + " -o 'ProxyCommand=ssh -o ControlMaster=no -W %%h:%%p outer' -W %h:%p gate",
    ]
}
