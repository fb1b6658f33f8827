// The example that README.md opens with. If this has to change, so does that.
import server/scenarios
import ../key_codes { end, up }
import ./machine { leave, on_machine, press, sit_down, text_of }

test "the README's first scarf runs as shown" with scenarios {
  on_machine(() => {
    program = sit_down("--seed 7")
    scenarios.wait(each(1200ms, 10s))
    press(program, "s{end}m{up}{up}", "Rows 1 to 3 (3 rows)")
    press(program, "\r", "Saved as scarf-1-3.txt")
    leave(program, "qn")
    expect text_of("scarf-1-3.txt") == """
      The Endless Valley Scarf, rows 1 to 3

      Yarn: teal
      Knit flat, and turn after each row. RS is the right side, and WS the wrong side.
      Carry an idle color loosely along the wrong side, or cut it and join it again.
      Each row ends with how many stitches it uses, and how many it leaves.

        k     knit
        p     purl
        kfb   knit into the front and the back of one stitch
        LPC   hold one on a cable needle in front, p1, then knit the held one
        RPC   hold one on a cable needle behind, k1, then purl the held one

      Cast on 29 stitches.
      Row 1 (RS): in teal, p14, kfb, p14. [uses 29, leaves 30]
      Row 2 (WS): in teal, k13, LPC, RPC, k13. [uses 30, leaves 30]
      Row 3 (RS): in teal, p12, RPC, p2, LPC, p12. [uses 30, leaves 30]
      Bind off 30 stitches.

      """
  })
}
