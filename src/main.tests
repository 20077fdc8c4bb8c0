// How the server starts and stops. The tests of what it does in between are in scenes/.
import server/scenarios { checkpoint, run_command, send_sigterm }
import ./scenes/setup { send_bytes, start_download, with_server }

with scenarios

test "the server doesn't start without its folder" {
  scenarios.run(main, autostart: false, files: [("song", "a")], () => {
    result = run_command("--listen 127.0.0.1:8090 --root {each("nowhere", "song")}")
    expect result.exit_code == 2 and result.stderr.contains("--root isn't a folder")
  })
}

test "the server doesn't start with a bad limit on delay" {
  scenarios.run(main, autostart: false, files: [("files/song", "a")], () => {
    for limit in ["4", "1001", "2.5", "25ms", "-25", "1e2", "0x19"] {
      result = run_command("--listen 127.0.0.1:8090 --root files --max-delay {limit}")
      expect result.exit_code == 2 and result.stderr.contains("--max-delay")
    }
  })
}

test "a shutdown doesn't wait for a download, and tells its caller" {
  with_server(() => {
    _ = start_download("ann", "song")
    since = checkpoint()
    send_sigterm()
    expect since.exit_codes() == [0] and checkpoint().at - since.at < 1000
    expect send_bytes("ann", []) == :refusal(:stopping)
  })
}
