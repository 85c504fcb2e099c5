#!/usr/bin/env python3
"""Has a real browser paint a poster, to see that what's in the file shows. The other tests know
where the marks are, but not what a filter, an opacity or a color does to them."""
import base64
import copy
import json
import os
import re
import shutil
import subprocess
import sys
import xml.etree.ElementTree as tree

SVG = "{http://www.w3.org/2000/svg}"
CHORES = {"Mum": 12, "Zoë": 7, "Great Aunt Wilhelmina": 3, "Søren": 2, "Dad": 0}

browser = shutil.which("chromium")
if browser is None:
    with open(os.environ["SKIP_FILE"], "w") as reason:
        reason.write("Chromium isn't installed")
    sys.exit()

log = "when,who,what\n2027-01-01,Dad,\n" + "".join(
    f"2027-01-{2 + 2 * n:02},{name},{['dishes', 'cooking', 'cleaning'][n % 3]}\n"
    for name, count in CHORES.items()
    for n in range(count)
)
run = subprocess.run([os.environ["PROGRAM"], "-"], input=log.encode(), stdout=subprocess.PIPE, check=True)
tree.register_namespace("", SVG[1:-1])
poster = tree.fromstring(run.stdout)


def parts(svg, kind, name=""):
    return [g for g in svg.iter(SVG + "g") if g.get("class") == kind and g.findtext(SVG + "title").startswith(name)]


def without(kind):
    svg = copy.deepcopy(poster)
    for part in parts(svg, kind):
        part.clear()
    return svg


def alone(kind, name):
    svg = tree.Element(SVG + "svg", viewBox=poster.get("viewBox"), fill="none")
    svg.extend([*poster.iter(SVG + "defs"), *parts(poster, kind, name)])
    return svg


def image(key, svg):
    data = base64.b64encode(tree.tostring(svg)).decode()
    return f'<img hidden id="{key}" src="data:image/svg+xml;base64,{data}">'


# Each part has to cover this many square units, and this share of them has to look different for
# its being there. Foliage is meant to be partly behind a body.
LEAST = {"face": (4000, 0.6), "name": (1200, 0.6), "segment": (4000, 0.8), "foliage": (3000, 0.4), "prize": (3000, 0.6)}
wanted = [(kind, name) for kind in ["face", "name", "foliage"] for name in CHORES if (kind, name) != ("foliage", "Mum")]
wanted += [("segment", name) for name, count in CHORES.items() if count > 0] + [("prize", "Mum")]

images = [image("poster", poster)] + [image(kind, without(kind)) for kind in LEAST]
images += [image(f"{kind} {name}", alone(kind, name)) for kind, name in wanted]
width, height = poster.get("viewBox").split()[2:]
with open("page.html", "w", encoding="utf-8") as page:
    page.write(f"""<!doctype html><meta charset="utf-8">{"".join(images)}<script>
function pixels(id) {{
  const canvas = new OffscreenCanvas({width}, {height}).getContext("2d");
  canvas.drawImage(document.getElementById(id), 0, 0, {width}, {height});
  return canvas.getImageData(0, 0, {width}, {height}).data;
}}

onload = () => {{
  const poster = pixels("poster"), without = {{}};
  document.body.textContent = JSON.stringify({json.dumps(wanted)}.map(([kind, name]) => {{
    const part = pixels(kind + " " + name), lacking = without[kind] ??= pixels(kind);
    let covered = 0, showing = 0;
    for (let at = 0; at < part.length; at += 4) {{
      if (part[at + 3] < 128) continue;
      covered++;
      if ([0, 1, 2].some(color => Math.abs(poster[at + color] - lacking[at + color]) > 30)) showing++;
    }}
    return [covered, showing];
  }}));
}};
</script>""")

# The page is this script's own, and Chromium's sandbox won't start as root.
options = ["--headless", "--no-sandbox", "--disable-gpu", "--disable-background-networking", "--user-data-dir=profile"]
shown = subprocess.run([browser, *options, "--dump-dom", "page.html"], capture_output=True, text=True, timeout=300)
answer = re.search(r"<body>(\[.*\])</body>", shown.stdout)
assert answer, shown.stderr
for (kind, name), (covered, showing) in zip(wanted, json.loads(answer[1]), strict=True):
    area, share = LEAST[kind]
    print(f"{kind} of {name}: {showing} of {covered} pixels show")
    assert covered >= area and showing >= share * covered
