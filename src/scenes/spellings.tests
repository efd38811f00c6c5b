// Spellings that count as the same, from filing to a lookup. src/envelope.tests has the rules in
// full.
import server/scenarios
import /src/envelope { Address, Street }
import /src/main { with_server }
import ./helpers {
  elm, expect_conflict, expect_refusal, file, file_verified, Filing, hire, look_up, quay, sent,
  sign_up, stays, verify,
}

test "mail doesn't go in a loop through a P.O. Box that's also written PO Box" with scenarios {
  with_server(() => {
    (ann, cleo) = (sign_up("ann"), hire("cleo", "clerk"))
    _ = file_verified(ann, cleo, Filing { from: elm, to: Address { ..elm, street: "P.O. Box 5" } })
    back = file(ann, Filing { from: Address { ..elm, street: "PO Box 5" }, to: elm })
    expect_refusal(verify(cleo, back), 409, "loop")
  })
}

// Whether an order that has one spelling, as a name and as a street, diverts a letter with another.
fn diverts_as(filed: Street, on_envelope: Street) -> Bool {
  (ann, cleo) = (sign_up("ann"), hire("cleo", "clerk"))
  from = Address { ..elm, street: filed }
  _ = file_verified(ann, cleo, Filing { people: [filed], from, to: quay })
  reply = look_up(cleo, on_envelope, Address { street: on_envelope, postcode: "AB12CD" })
  reply.json_at("redirected") == "true"
}

test "mail is forwarded whichever look-alike was typed" with scenarios {
  (filed, on_envelope) = each(
    ("O\u{b4}Neil", "O'Neil"),
    ("Ginza 1\u{2212}2", "Ginza 1-2"),
    ("\u{15e}tefan Pop", "\u{218}tefan Pop"),
    ("Lee\u{ff0c}Jr", "Lee, Jr"),
    ("Ann\u{3164}Lee", "Ann Lee"),
  )

  with_server(() => { expect diverts_as(filed, on_envelope) })
}

test "mail is forwarded when a Turkish name or street is in capitals" with scenarios {
  (filed, on_envelope) = each(("Can Y\u{131}lmaz", "CAN YILMAZ"), ("Ali Kaya", "AL\u{130} KAYA"))
  with_server(() => { expect diverts_as(filed, on_envelope) })
}

test "mail is forwarded whichever apostrophe or quotation mark was typed" with scenarios {
  with_server(() => {
    (ann, cleo) = (sign_up("ann"), hire("cleo", "clerk"))
    george = "\u{5d2}\u{5f3}\u{5d5}\u{5e8}\u{5d2}\u{5f3} \u{5dc}\u{5d5}\u{5d9}"
    (oneil, bob) = ("Ann O\u{2bd}Neil", "Robert \u{201c}Bob\u{201d} Lee")
    filing = Filing { people: [george, oneil, bob, "ユーコ"], from: elm, to: quay }
    id = file_verified(ann, cleo, filing)

    expect look_up(cleo, george.replace("\u{5f3}", "'"), elm).body == sent(george, quay, [id])
    expect look_up(cleo, "Ann O'Neil", elm).body == sent(oneil, quay, [id])
    expect look_up(cleo, "Ann O\u{a78c}Neil", elm).body == sent(oneil, quay, [id])
    expect look_up(cleo, `Robert "Bob" Lee`, elm).body == sent(bob, quay, [id])
    expect stays(cleo, "ユ-コ", elm)
  })
}

test "a Japanese address is the same whichever hyphen was typed" with scenarios {
  with_server(() => {
    (ann, cleo) = (sign_up("ann"), hire("cleo", "clerk"))
    wide = Address { street: "本町１ー２ー３", postcode: "１５１ー００７１" }
    plain = Address { street: "本町1-2-3", postcode: "151-0071" }
    id = file_verified(ann, cleo, Filing { from: wide, to: quay })
    for at in [plain, Address { ..plain, street: "本町1ｰ2ｰ3" }] {
      expect look_up(cleo, "Ann Lee", at).body == sent("Ann Lee", quay, [id])
    }

    back = file(ann, Filing { from: quay, to: plain })
    expect_conflict(verify(cleo, back), "loop", "Ann Lee", [id])
  })
}

test "accents count in capitals, gaps between a street's letters don't, and a mark of direction is refused"
    with scenarios {
  with_server(() => {
    (ann, cleo) = (sign_up("ann"), hire("cleo", "clerk"))
    (name, from) = ("Γιώργος Παπάς", Address { ..elm, street: "Flat II, I Block" })
    id = file_verified(ann, cleo, Filing { people: [name], from, to: quay })

    next_door = Address { ..elm, street: "Flat I, II Block" }
    expect look_up(cleo, name, next_door).body == sent(name, quay, [id])
    expect stays(cleo, "ΓΙΩΡΓΟΣ ΠΑΠΑΣ", next_door)
    expect look_up(cleo, "{name}\u{200e}", next_door).status() == 400
  })
}
