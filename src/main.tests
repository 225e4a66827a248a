// Scenes run the real main on a simulated network, disk and clock.
import net
import tasks
import server/scenarios
import ./town { sample_town }  // so that stet eval has it

// Starts the server and runs a scene. Put any settings that the server needs here, as in "LIMIT=5".
pub fn play(scene: fn()) {
  settings: [Str] = [
    "ADMIN_EMAIL=admin@example.com",
    "ADMIN_PASSWORD=a-password",
    "SMTP={scenarios.mail_relay_address("smtp")}",
    "MAIL_FROM=app@example.com",
    "SITE_URL=https://app.example",
  ]

  scenarios.run(main, settings: settings, scene)
}

// A scene's tabs go by the clock of its first machine. This runs the server on a second, which the
// first passes its connections on to, so that `main_host().move_clock` moves only the phones'
// clocks. It has no mail, so the admin is its only member.
pub fn play_with_phone_clocks(scene: fn()) {
  settings: [Str] = [
    "ADMIN_EMAIL=admin@example.com",
    "ADMIN_PASSWORD=a-password",
    "HOST=0.0.0.0",
    "HOSTS=cloud",
    "PORT={scenarios.port}",
    "STET_BEHIND_PROXY=none",
  ]

  scenarios.run(pass_connections_on, other_programs: _ => main(), () => {
    scenarios.host("cloud").start_service(settings.join(" "), program: "server")
    scene()
  })
}

fn pass_connections_on() -> u8 {
  listener = net.listen("127.0.0.1", scenarios.port) catch _ { return 1 }
  tasks.workers(() => listener.next_client(), phone => {
    server = net.connect("cloud", scenarios.port) catch _ { return }
    _ = tasks.race(() => pass_bytes_on(phone, server), () => pass_bytes_on(server, phone))
  })

  0
}

// This ends when either side hangs up, cleanly or not.
fn pass_bytes_on(from: net.Conn, to: net.Conn) {
  {
    while from.next() is some(bytes) { to.add(bytes) }
  } catch _ {}
}
