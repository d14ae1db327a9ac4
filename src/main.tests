// These tests run the real main on a simulated network, disk and clock.
import server/scenarios { count_files_containing, power_loss, udp_connect_to, write_bytes }

with scenarios

test "a datagram is saved, and gets no reply" {
  scenarios.run(main, settings: ["--listen", "127.0.0.1:8090", "--data", "data"], () => {
    udp_connect_to("udp", 8090)
    expect write_bytes("udp", "paper jam", 1s).bytes().is_empty()
    power_loss()
    expect count_files_containing("paper jam") == 1
  })
}
