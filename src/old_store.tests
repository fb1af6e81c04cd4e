// The files below are a real store's, in the first layout that saved/ records.
import codec
import server/scenarios { remove_file, write_file }
import ./frame
import ./helpers { picks }
import ./main

const manifest = "3b000000000000003a350b0c62614fe9855c16033319a07ea5aecba103df302f3ef09b446f70656e"
  + "620082766b06a803014d737461747573203d206f70656e050402620082766b06a80202"

const history_page =
  "41000000000000009993cec73ab27de781d8c7a202b917d85d85ed77deacaac4a4cda2ebc0208444"
    + "626f6c7405c0971743412d310185ed77deacaac4a4cda2ebc0d97a436e75741828c0f82643422d32"
    + "02"

const index_page =
  "2500000000000000894460f893c3767281d8c7a102b917d85d85ed77deacaac4a4cda2ebc0208444"
    + "626f6c7405c0971743412d3101"

const log = "2700000000000000b5dfd6b12a4cba4e81d8c7a102b917d85d85ed77deacaac4a4cda2ebc0d97a46"
  + "77617368657208c0971743412d3303000000000000000032c360841c516523"

const receipt = "080000000000000015f5ca42f4af66d03700000000000000"

fn write_hex(name: Str, hex: Str) {
  write_file("db/{name}", codec.from_hex(hex) else panic("{name} isn't in hex"))
}

fn with_old_pages(scene: fn()) {
  scenarios.run(main.main, autostart: false, () => {
    write_hex("manifest", manifest)
    write_hex("data/2.page", history_page)
    write_hex("data/3.page", index_page)
    scene()
  })
}

test "a store that an earlier version wrote keeps its lines, and takes more" with scenarios {
  with_old_pages(() => {
    is_logged = each(false, true)
    write_hex("data/4.log", if is_logged { log } else { "" })
    write_hex("data/4.receipt", if is_logged { receipt } else { "" })
    if each(false, true) { remove_file("db/data/4.receipt") }  // The earliest had none.
    if not is_logged { expect picks("add washer A-3 8") == "added line 3\n" }

    open = "1\tbolt\tA-1\t5\thigh\topen\n3\twasher\tA-3\t8\tnormal\topen\n"
    expect picks("query 'status = open'") == "{open}# 2 matched, used index open\n"
    for id in 4..=6 {
      expect picks("add pin D-1 2 --status short") == "added line {id}\n"
    }

    expect picks("query 'status = open' --scan") == "{open}# 2 matched, scanned everything\n"
    expect picks("verify") == "ok: 6 lines, 1 index\n"
  })
}

// Its receipt began empty, so a crash could leave one of any length.
test "an earlier version's log is recovered beside a short receipt" with scenarios {
  with_old_pages(() => {
    write_hex("data/4.log", log[..log.size - 2 * frame.header_size])
    write_hex("data/4.receipt", receipt[..each(0, 20)])
    expect picks("verify") == "ok: 3 lines, 1 index\n"
  })
}

test "an earlier version's log is sound with no receipt, and salvaged if it's cut" with scenarios {
  with_old_pages(() => {
    write_hex("data/4.log", log)
    expect picks("salvage") == "the log is sound\n"

    write_hex("data/4.receipt", receipt)
    write_hex("data/4.log", log[..40])
    expect picks("salvage") == "salvaged: 2 lines kept\n"
    expect picks("verify") == "ok: 2 lines, 1 index\n"
  })
}
