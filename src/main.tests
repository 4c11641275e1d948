// Scenes run the real main on a simulated network, disk and clock.
import server/scenarios
import ./helpers/accounts { invited, joined }             // so that stet eval has them
import ./helpers/office { Cast, Office, add_team, hire }  // likewise

// Starts the server and runs a scene.
pub fn play(scene: fn()) { play_with_files([], scene) }

// Starts it on a data folder from test/, as `embed` gives that: each file's name and bytes.
pub fn play_on_saved_data(folder: [(Str, [u8])], scene: fn()) {
  paths = folder.map(file => Text("data/{file.0}"))
  play_with_files(List.filled_by(folder.size, at => (paths[at][..], folder[at].1)), scene)
}

// The settings add the first admin, and send mail to where `mailed_code` reads it.
fn play_with_files(files: [(Str, [u8])], scene: fn()) {
  settings: [Str] = [
    "ADMIN_EMAIL=admin@example.com",
    "ADMIN_PASSWORD=a-password",
    "SMTP={scenarios.mail_relay_address("smtp")}",
    "MAIL_FROM=app@example.com",
    "SITE_URL=https://app.example",
  ]

  scenarios.run(main, settings: settings, files: files, scene)
}
