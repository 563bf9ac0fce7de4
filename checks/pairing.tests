import ../auditor { Auditor, did, will }
import ../tests/helpers/trees { tree }

// The capitals are warnings, and the small letters are their completions.
fn notification(letter: u8) -> Notification {
  match letter {
    'A' => will(:remove([0], 1))
    'a' => did(:remove([0], 1))
    'B' => will(:remove([1], 1))
    'b' => did(:remove([1], 1))
    'R' => will(:reset([]))
    'r' => did(:reset([], []))
    'U' => will(:update([0], 1))
    'u' => did(:update([0], ["1"]))
    'V' => will(:update([1], 1))
    'W' => will(:update([2], 1))
    'w' => did(:update([2], ["1"]))
    else => did(:update([1], ["1"]))
  }
}

fn faults_in(letters: [u8], needs_warnings: Bool = true) -> List<Fault> {
  find_faults(letters.map(notification), needs_warnings)
}

expect faults_in("AaBbRrUu").is_empty()
expect faults_in("AuaUvu").is_empty()
expect faults_in("A") == [:never_completed(0)]
expect faults_in("AAa") == [:never_completed(0)]
expect faults_in("Aaa") == [:unwarned(2)]
expect faults_in("aA") == [:unwarned(0), :never_completed(1)]
expect faults_in("Ar") == [:never_completed(0), :unwarned(1)]
expect faults_in("Ab") == [:wrong_warning(0, 1)]
expect faults_in("ABba") == [:interrupted(0, 2)]
expect faults_in("ABab") == [:interrupted(1, 2)]
expect faults_in("Aba") == [:unwarned(1), :interrupted(0, 1)]
expect faults_in("AbBa") == [:wrong_warning(0, 1), :wrong_warning(2, 3)]
expect faults_in("aB", needs_warnings: false) == [:never_completed(1)]
expect faults_in("VAaUv") == [:never_completed(0), :wrong_warning(3, 4)]

// An update that has no warning of its own keeps the earlier one that it matches.
expect faults_in("VuWvw").is_empty()
expect faults_in("VuWvwU") == [:never_completed(5)]
expect faults_in("UVuWv") == [:never_completed(3)]
expect faults_in("VuAaWwv") == [:interrupted(0, 3)]

test "an update's wrong warning isn't blamed on a later insertion" {
  var watcher = Auditor.new(tree("a b"))
  stream = [
    will(:update([1], 1)),
    did(:update([0], ["1"])),
    will(:insert([2], 1)),
    did(:insert([2], tree("x"))),
    will(:update([2], 1)),
    did(:update([1], ["1"])),
  ]
  expect "{watcher.audit(stream, tree("a=1 b=1 x"))}" == """
    fault: #0 (will update 1 at [1]) doesn't match #1 (did update 1 at [0])
    fault: #4 (will update 1 at [2]) doesn't match #5 (did update 1 at [1])
    """
}

test "if each change comes straight after a warning of its kind, just the wrong ones are named" {
  couples = ["Aa", "Ab", "Ba", "Uu", "Uv", "Uw", "Vu", "Vv", "Vw", "Wu", "Wv", "Ww"]
  needs_warnings = each(true, false)
  for code in 0..couples.size.pow(4) {
    var letters = "", wrong = List<Fault>()
    for step in 0..4 {
      couple = couples[code / couples.size.pow(step) % couples.size]
      if couple[0].lower_ascii() != couple[1] { wrong.push(:wrong_warning(2 * step, 2 * step + 1)) }
      letters.add(couple)
    }

    expect (letters, faults_in(letters, needs_warnings)) == (letters, wrong)
  }
}

// The rule, put plainly: each warning is completed before any other structural change.
fn is_well_paired(letters: [u8], needs_warnings: Bool) -> Bool {
  var awaited = List<u8>()
  for letter in letters {
    if letter != letter.lower_ascii() {
      awaited.push(letter.lower_ascii())
      continue
    }

    warning = awaited.find(letter)
    if warning is some(at) { awaited.remove(at) }
    if letter is 'u' | 'v' { continue }
    if not awaited.is_empty() or (needs_warnings and warning is none) { return false }
  }

  awaited.is_empty()
}

test "every short stream passes just if it follows the plain rule" {
  needs_warnings = each(true, false)
  size = each(0..=5)
  alphabet = "AaBbRrUuv"
  for code in 0..alphabet.size.pow(size) {
    letters = List.filled_by(size, at => alphabet[code / alphabet.size.pow(at) % alphabet.size])
    expect faults_in(letters, needs_warnings).is_empty() == is_well_paired(letters, needs_warnings)
  }
}

test "warnings pair with bare completions as with full ones" {
  needs_warnings = each(true, false)
  alphabet = "AaBbRrUuv"
  for code in 0..alphabet.size.pow(4) {
    letters = List.filled_by(4, at => alphabet[code / alphabet.size.pow(at) % alphabet.size])
    bare = letters.map(notification).map(sent => {
      extent = sent.announcement.completed_extent() else return sent
      Notification { announcement: :did_bare(extent) }
    })

    expect find_faults(bare, needs_warnings) == faults_in(letters, needs_warnings)
  }
}

test "a warning doesn't carry over to the next operation" {
  var watcher = Auditor.new(tree("a b"))
  (warning, removal) = (will(:remove([0], 1)), did(:remove([0], 1)))
  expect "{watcher.audit([warning], tree("a b"))}"
    == "fault: #0 (will remove 1 at [0]) was never completed"
  expect "{watcher.audit([removal], tree("b"))}" == "fault: #0 (did remove 1 at [0]) had no warning"
  expect watcher.audit([warning, removal], []).is_clean()
}
