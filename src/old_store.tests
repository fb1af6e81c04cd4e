// Opens real stores that earlier versions wrote: from before salts, with and without a receipt,
// from before pickers, and from before pins. layout.stet lists the versions. The store from before
// aisle order is in outdated_indexes.tests.
import server/scenarios { remove_file }
import ./frame
import ./helpers { picks, with_files, write_hex }

// A store from before salts. Without its receipt, it's as one from before receipts.
const manifest = "3b000000000000003a350b0c62614fe9855c16033319a07ea5aecba103df302f3ef09b446f70656e"
  + "620082766b06a803014d737461747573203d206f70656e050402620082766b06a80202"

const history_page =
  "41000000000000009993cec73ab27de781d8c7a202b917d85d85ed77deacaac4a4cda2ebc0208444"
    + "626f6c7405c0971743412d310185ed77deacaac4a4cda2ebc0d97a436e75741828c0f82643422d32"
    + "02"

const index_page =
  "2500000000000000894460f893c3767281d8c7a102b917d85d85ed77deacaac4a4cda2ebc0208444"
    + "626f6c7405c0971743412d3101"

const log = "2700000000000000b5dfd6b12a4cba4e81d8c7a102b917d85d85ed77deacaac4a4cda2ebc0d97a46"
  + "77617368657208c0971743412d3303000000000000000032c360841c516523"

const receipt = "080000000000000015f5ca42f4af66d03700000000000000"

// Each test adds the log and its receipt.
const files_before_salts: List<(Text, Text)> = [
  ("manifest", manifest),
  ("data/2.page", history_page),
  ("data/3.page", index_page),
]

test "a store from before salts or receipts keeps its lines, and takes more" with scenarios {
  with_files(files_before_salts, () => {
    is_logged = each(false, true)
    write_hex("data/4.log", if is_logged { log } else { "" })
    write_hex("data/4.receipt", if is_logged { receipt } else { "" })
    if each(false, true) { remove_file("db/data/4.receipt") }
    if not is_logged { expect picks("add washer A-3 8") == "added line 3\n" }

    open = "1\tbolt\tA-1\t5\thigh\topen\n3\twasher\tA-3\t8\tnormal\topen\n"
    expect picks("query 'status = open'") == "{open}# 2 matched, used index open\n"
    for id in 4..=6 {
      expect picks("add pin D-1 2 --status short") == "added line {id}\n"
    }

    expect picks("query 'status = open' --scan") == "{open}# 2 matched, scanned everything\n"
    expect picks("verify") == "ok: 6 lines, 1 index\n"
  })
}

// Its receipt began empty, so a crash could leave one of any length.
test "a log from before salts is recovered beside a short receipt" with scenarios {
  with_files(files_before_salts, () => {
    write_hex("data/4.log", log[..log.size - 2 * frame.header_size])
    write_hex("data/4.receipt", receipt[..each(0, 20)])
    expect picks("verify") == "ok: 3 lines, 1 index\n"
  })
}

test "a log from before salts is sound with no receipt, and salvaged if it's cut" with scenarios {
  with_files(files_before_salts, () => {
    write_hex("data/4.log", log)
    expect picks("salvage") == "the log is sound\n"

    write_hex("data/4.receipt", receipt)
    write_hex("data/4.log", log[..40])
    expect picks("salvage") == "salvaged: 2 lines kept\n"
    expect picks("verify") == "ok: 2 lines, 1 index\n"
  })
}

// A store from before pickers. It has an index `open`, and one called `live` that only rules out
// picked, short and canceled. Lines 1 and 4 are open, and line 4 is in the log.
const files_before_pickers: List<(Text, Text)> = [
  (
    "manifest",
    "b1000000000000001b962040d9e7cd17865c16d124033319a07ea5aecba203df302f3ef09b446f70"
      + "656e620083766b06a887ab03011f8af9e4555f0dda2f4d737461747573203d206f70656e446c6976"
      + "65620083766b06a887ab04011fa5f8664076086b2b583b73746174757320213d207069636b656420"
      + "616e642073746174757320213d2073686f727420616e642073746174757320213d2063616e63656c"
      + "65641e4809f18a1f183e060503620083766b06a887ab02031f366c8c690b9cc233",
  ),
  (
    "data/2.page",
    "5c00000000000000366c8c690b9cc23381d8c7a302b917d85d85ed77deacaac4a4cda2ebc0d97a44"
      + "626f6c7405c0971743412d310185ed77deacaac4a4cda2ebc02084436e75741828c0f7d143422d32"
      + "0285ed77deacaac4a4cda2ebc0d0254370696e02c0742543432d3103",
  ),
  (
    "data/3.page",
    "25000000000000008af9e4555f0dda2f81d8c7a102b917d85d85ed77deacaac4a4cda2ebc0d97a44"
      + "626f6c7405c0971743412d3101",
  ),
  (
    "data/4.page",
    "2500000000000000a5f8664076086b2b81d8c7a102b917d85d85ed77deacaac4a4cda2ebc0d97a44"
      + "626f6c7405c0971743412d3101",
  ),
  (
    "data/5.log",
    "25000000000000004176a83080813d9181d8c7a102b917d85d85ed77deacaac4a4cda2ebc0d97a44"
      + "636c697003c0971743412d350400000000000000008fe0d1b230cd03e3",
  ),
  ("data/5.receipt", "08000000000000000d97a2de20a7f81c3500000000000000"),
]

test "a store from before pickers keeps its indexes, and hands out its lines" with scenarios {
  with_files(files_before_pickers, () => {
    (bolts, clips) = ("1\tbolt\tA-1\t5\tnormal", "4\tclip\tA-5\t3\tnormal")
    expect picks("query --long")
      == "{bolts}\topen\t\t\n2\tnut\tB-2\t40\thigh\tshort\t\t\n3\tpin\tC-1\t2\tlow\tcanceled\t\t\n"
        + "{clips}\topen\t\t\n# 4 matched, scanned everything\n"

    expect picks("take ann") == "{bolts}\ttaken\n# 1 taken, used index open\n"
    expect picks("take bob") == "{clips}\ttaken\n# 1 taken, used index open\n"
    expect picks("query 'status = taken' --long")
      == "{bolts}\ttaken\tann\t\n{clips}\ttaken\tbob\t\n# 2 matched, used index live\n"
    expect picks("verify") == "ok: 4 lines, 2 indexes\n"
  })
}

// A store from before pins, when marks weren't refused. Line 1 has one in its item and its shelf,
// and is in the page. Line 3 has one in its item, and is in the log.
const files_with_marks: List<(Text, Text)> = [
  (
    "manifest",
    "2d00000000000000188e506a288b3c0c865c16d124033319a07ea5aecb601eebbdbab42e946c0403"
      + "02620083766b06a887ab02021f8400d84d194a2c46",
  ),
  (
    "data/2.page",
    "4a000000000000008400d84d194a2c4681d8c7a203b9174733d85d85ed77deacaac4a4cda2ebc0d9"
      + "7a47efbbbf626f6c7405c0971746412defbbbf31e00185ed77deacaac4a4cda2ebc0d97a436e7574"
      + "05c0971743422d32e002",
  ),
  (
    "data/3.log",
    "2a0000000000000053077e0cca65ee6981d8c7a103b9174733d85d85ed77deacaac4a4cda2ebc0d9"
      + "7a4670696eefbbbf05c0971743432d33e00300000000000000004316fe187fb06397",
  ),
  ("data/3.receipt", "080000000000000099a704e22fec08633a00000000000000"),
]

test "stored lines keep their marks, and are queried, taken and confirmed" with scenarios {
  with_files(files_with_marks, () => {
    (bolt, pin) = ("\u{feff}bolt", "pin\u{feff}")
    line = "1\t{bolt}\tA-\u{feff}1\t5\tnormal"
    expect picks("take ann \"item = '{bolt}'\"") == "{line}\ttaken\n# 1 taken, scanned everything\n"
    expect picks("confirm ann 1 2 --rest D-9") == "line 1 short by 3, added line 4\n"
    expect picks("query 'item != nut'")
      == "{line}\tshort\n3\t{pin}\tC-3\t5\tnormal\topen\n4\t{bolt}\tD-9\t3\tnormal\topen\n"
        + "# 3 matched, scanned everything\n"
    expect picks("verify") == "ok: 4 lines, 0 indexes\n"
  })
}
