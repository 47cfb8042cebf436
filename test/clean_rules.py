#!/usr/bin/env -S python3 -B
"""There's no stub of line under "Choose differently" or "No other choice was open".

The stub was in no style. Chromium drew it at the edge of a label that lay between two pixels, so
this has to look at the pixels.
"""
from support.chromium import open_site
from support.steps import STORY, store_save

# How far, out of 255, the pixels differ from just under a label's text to just under its box.
CONTRAST_UNDER = """async (png, label) => {
  const picture = await createImageBitmap(new Blob([Uint8Array.from(atob(png), it => it.charCodeAt(0))]))
  const canvas = new OffscreenCanvas(picture.width, picture.height).getContext("2d")
  canvas.drawImage(picture, 0, 0)
  const box = label.getBoundingClientRect()
  const strip = [box.left, box.bottom - 4, box.width, 8].map(it => it * devicePixelRatio)
  const rgba = canvas.getImageData(...strip).data
  window.contrast = rgba.reduce((most, it, at) => Math.max(most, Math.abs(it - rgba[at % 4])), 0)
}"""

with open_site() as page:
    store_save(page, {"scenes": STORY[:14]})  # This is as far as the third night's confession.
    page.run("""sessionStorage.bookmark = '{"night":3}'""")
    page.reload()
    page.wait_until("!!document.querySelector('.way-back small')")
    faults = []
    for width, scale in [(1360, 1), (1360, 1.5), (390, 2), (320, 3)]:
        page.call("Emulation.setDeviceMetricsOverride", width=width, height=820, deviceScaleFactor=scale, mobile=False)
        page.seek(5000)
        for at in range(3):
            label = f"document.querySelectorAll('.way-back > *')[{at}]"
            page.run(f"window.contrast = null; {label}.scrollIntoView({{ block: 'center', behavior: 'instant' }})")
            png = page.call("Page.captureScreenshot")["data"]
            page.run(f"void ({CONTRAST_UNDER})('{png}', {label})")
            page.wait_until("window.contrast != null")
            if page.run("window.contrast") > 2:  # Blending can round by 1 either way.
                faults.append((width, scale, page.run(f"{label}.textContent")))

    assert not faults, faults
