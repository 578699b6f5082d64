#!/usr/bin/env python3
"""Checks the flames and the candle in forced colors, which a page test can't turn on.

It goes by the painted pixels alone.
"""
import json

from support import chromium
from support.samples import LONG_WAY, NEAR_WAY

# Measures each part of a picture of `frame`, against the color just left of that part. It gives the
# share that shows at all, and the share with the contrast that WCAG asks of a graphic.
INK = """async (png, frame, selector) => {
  const bitmap = await createImageBitmap(new Blob([Uint8Array.fromBase64(png)]))
  const pen = new OffscreenCanvas(bitmap.width, bitmap.height).getContext('2d')
  pen.drawImage(bitmap, 0, 0)
  const linear = c => c <= 10 ? c / 255 / 12.92 : ((c / 255 + 0.055) / 1.055) ** 2.4
  const lightness = (...box) => {
    const { data } = pen.getImageData(...box)
    return Array.from({ length: data.length / 4 }, (_, i) => 0.05 + 0.2126 * linear(data[4 * i])
      + 0.7152 * linear(data[4 * i + 1]) + 0.0722 * linear(data[4 * i + 2]))
  }

  return [...document.querySelectorAll(selector)].map(part => {
    const box = part.getBoundingClientRect(), { scale } = frame
    const x = (box.x - frame.x) * scale, y = (box.y - frame.y) * scale
    const [ground] = lightness(x - scale, y + box.height * scale / 2, 1, 1)
    const contrasts = lightness(x, y, box.width * scale, box.height * scale)
      .map(it => Math.max(it / ground, ground / it))
    return [1.1, 3].map(least => contrasts.filter(it => it > least).length / contrasts.length)
  })
}"""


def ink(tab, holder, parts):
    # The plan shows through the calendar as it fades in, and the candle's flame fades out.
    tab.evaluate(f"""Promise.allSettled(document.getAnimations()
      .filter(it => it.effect.target.matches('dialog, {holder} *')).map(it => it.finished))""")
    box = tab.evaluate(f"document.querySelector('{holder}').getBoundingClientRect().toJSON()")
    frame = {"x": int(box["x"]) - 4, "y": int(box["y"]) - 4, "scale": 4,
             "width": int(box["width"]) + 8, "height": int(box["height"]) + 8}
    png = tab.call("Page.captureScreenshot", clip=frame)["data"]
    return tab.evaluate(f"({INK})('{png}', {json.dumps(frame)}, '{holder} {parts}')")


def flames(tab, holder):
    """Each row of three, with # for a solid flame, o for a hollow one and ? for a faint one."""
    looks = "".join(" " if shown == 0 else "#" if clear > 0.3 else "o" if clear > 0.1 else "?"
                    for shown, clear in ink(tab, holder, ".flames > span"))
    return [looks[i:i + 3].rstrip() for i in range(0, len(looks), 3)]


def expect(shown, wanted):
    assert shown == wanted, f"expected {wanted}, but it shows {shown}"


def candle(tab):
    return [clear > 0.5 for _, clear in ink(tab, ".gauge", ":is(.wax, .flame)")]


def one_flame_in_the_porch(tab):
    tab.click_on(*LONG_WAY)
    tab.expect("#walked", "18.92 m")
    expect(flames(tab, "nav"), ["#"] + [""] * 7)
    expect(flames(tab, ".score"), ["#", "oo", "ooo"])
    expect(candle(tab), [True, True])
    tab.click("Nights")
    expect(set(flames(tab, ".month")), {""})


def every_count_in_every_place(tab):
    """Each number of flames, on the open hall's button and on a closed one, and in the limits."""
    walks = [[], LONG_WAY, [(620, 450), (760, 220), (1400, 620)], NEAR_WAY]
    for earned, walk in enumerate(walks):
        tab.click_on(*walk)
        tab.click("Start over")
        expect(flames(tab, ".score"), [("#" if n <= earned else "o") * n for n in [1, 2, 3]])
        for hall in ["The Crypt", "The Porch"]:
            tab.click(hall)
            expect(flames(tab, "nav"), ["#" * earned] + [""] * 7)

    tab.visit(f"{site}?night=2026-01-12", "Glints")
    tab.click_on((1193, 473), (1405, 438))
    for night in ["January 13, 2026", "January 12, 2026"]:
        tab.click("Nights")
        expect(flames(tab, ".month"), [""] * 11 + ["###"] + [""] * 19)
        tab.click(night)


def the_flame_goes_out_with_the_wax(tab):
    expect(candle(tab), [True, True])
    tab.click_on((1140, 520), (240, 500), (1140, 460))
    tab.expect("#wax-left", "0.00 m")
    expect(ink(tab, ".gauge", ".flame"), [[0, 0]])


site = chromium.serve()
for scheme in ["dark", "light"]:
    for check in [one_flame_in_the_porch, every_count_in_every_place,
                  the_flame_goes_out_with_the_wax]:
        with chromium.open_on_a_desktop(f"{site}?hall=1") as tab:
            tab.call("Emulation.setEmulatedMedia", features=[
                {"name": "forced-colors", "value": "active"},
                {"name": "prefers-color-scheme", "value": scheme},
                {"name": "prefers-reduced-motion", "value": "reduce"}])
            check(tab)
