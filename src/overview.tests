import server/scenarios
import ./main { play }
import ./testing/actions { add_code, save_as }
import ./testing/stations { sample_station }

with scenarios

test "the overview counts each verdict and each gap, and follows the code book" {
  play(() => {
    station = sample_station()
    _ = save_as(station.ann, "XQOKXQ")
    _ = save_as(station.ann, "ABCDEFGHJOK")
    before = station.ann.send(Server.overview.of_log())
    expect before.counts.map(it => it.count) == [3, 0, 1, 6]
    expect before.gaps.map(it => "{it.letters} {it.count}") == ["GW 2", "GWXQ 1", "H2 1", "XQ 1"]

    add_code(station.chief, "GW", "gusty wind")
    after = station.ann.send(Server.overview.of_log())
    expect after.counts.map(it => it.count) == [4, 0, 2, 4]
    expect after.gaps.map(it => "{it.letters} {it.count}") == ["XQ 2", "H2 1"]
  })
}
