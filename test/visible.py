#!/usr/bin/env python3
"""Has a real browser paint a poster, to see that what's in the file shows. The other tests know
where the marks are, but not what a filter, an opacity or a color does to them."""
import base64
import copy
import json
import os
import re
import shutil
import subprocess
import sys
import xml.etree.ElementTree as tree

SVG = "{http://www.w3.org/2000/svg}"
CHORES = {"Mum": 12, "Zoë": 7, "Great Aunt Wilhelmina": 3, "Søren": 2, "Dad": 0}

browser = shutil.which("chromium")
if browser is None:
    with open(os.environ["SKIP_FILE"], "w") as reason:
        reason.write("Chromium isn't installed")
    sys.exit()

log = "when,who,what\n2027-01-01,Dad,\n" + "".join(
    f"2027-01-{2 + 2 * n:02},{name},{['dishes', 'cooking', 'cleaning'][n % 3]}\n"
    for name, count in CHORES.items()
    for n in range(count)
)
log += "2027-01-20,Søren,away\n2027-01-20,Dad,away\n2026-12-01,Gran,away\n"
tree.register_namespace("", SVG[1:-1])


def paint(log):
    run = subprocess.run([os.environ["PROGRAM"], "-"], input=log.encode(), stdout=subprocess.PIPE, check=True)
    return tree.fromstring(run.stdout)


poster = paint(log)


def parts(svg, kind, name=""):
    return [g for g in svg.iter(SVG + "g") if g.get("class") == kind and g.findtext(SVG + "title").startswith(name)]


def without(kind):
    svg = copy.deepcopy(poster)
    for part in parts(svg, kind):
        part.clear()
    return svg


def alone(kind, name):
    svg = tree.Element(SVG + "svg", viewBox=poster.get("viewBox"), fill="none")
    svg.extend([*poster.iter(SVG + "defs"), *parts(poster, kind, name)])
    return svg


def image(key, svg):
    data = base64.b64encode(tree.tostring(svg)).decode()
    return f'<img hidden id="{key}" src="data:image/svg+xml;base64,{data}">'


def ask_browser(images, svg, script):
    """Runs the body of a JavaScript function, in which `pixels(id)` paints an image at svg's size."""
    width, height = svg.get("viewBox").split()[2:]
    with open("page.html", "w", encoding="utf-8") as page:
        page.write(f"""<!doctype html><meta charset="utf-8">{"".join(images)}<script>
const width = {width}, height = {height};
function pixels(id) {{
  const canvas = new OffscreenCanvas(width, height).getContext("2d");
  canvas.drawImage(document.getElementById(id), 0, 0, width, height);
  return canvas.getImageData(0, 0, width, height).data;
}}

function answer() {{ {script} }}
onload = () => {{ document.body.textContent = JSON.stringify(answer()); }};
</script>""")

    # The page is this script's own, and Chromium's sandbox won't start as root.
    options = ["--headless", "--no-sandbox", "--disable-gpu", "--disable-background-networking", "--user-data-dir=profile"]
    shown = subprocess.run([browser, *options, "--dump-dom", "page.html"], capture_output=True, text=True, timeout=300)
    answer = re.search(r"<body>(\[.*\])</body>", shown.stdout)
    assert answer, shown.stderr
    return json.loads(answer[1])


# Each part has to cover this many square units, and this share of them has to look different for
# its being there. Foliage is meant to be partly behind a body.
LEAST = {"face": (4000, 0.6), "name": (1200, 0.6), "segment": (4000, 0.8), "foliage": (3000, 0.4), "prize": (3000, 0.6)}
LEAST |= {"suitcase": (3000, 0.6), "absent": (1200, 0.6)}
wanted = [(kind, name) for kind in ["face", "name", "foliage"] for name in CHORES if (kind, name) != ("foliage", "Mum")]
wanted += [("segment", name) for name, count in CHORES.items() if count > 0] + [("prize", "Mum")]
wanted += [("suitcase", "Søren"), ("suitcase", "Dad"), ("absent", "Away: Gran")]

images = [image("poster", poster)] + [image(kind, without(kind)) for kind in LEAST]
images += [image(f"{kind} {name}", alone(kind, name)) for kind, name in wanted]
counts = ask_browser(images, poster, f"""
  const poster = pixels("poster"), without = {{}};
  return {json.dumps(wanted)}.map(([kind, name]) => {{
    const part = pixels(kind + " " + name), lacking = without[kind] ??= pixels(kind);
    let covered = 0, showing = 0;
    for (let at = 0; at < part.length; at += 4) {{
      if (part[at + 3] < 128) continue;
      covered++;
      if ([0, 1, 2].some(color => Math.abs(poster[at + color] - lacking[at + color]) > 30)) showing++;
    }}
    return [covered, showing];
  }});""")

for (kind, name), (covered, showing) in zip(wanted, counts, strict=True):
    area, share = LEAST[kind]
    print(f"{kind} of {name}: {showing} of {covered} pixels show")
    assert covered >= area and showing >= share * covered

# On a long log a segment is far thinner than a pixel, but the body still has to be cooking's red.
# The paper's grain shows through about a fifth of any wax.
for count in [20_000, 2000]:
    long = paint("when,who,what\n" + "2027-01-04,Mum,cooking\n" * count)
    joints = [[round(float(part.find(SVG + "line").get(end))) for end in ["x1", "y1"]] for part in parts(long, "segment")]
    colors = ask_browser([image("long", long)], long, f"""
      const long = pixels("long");
      return {joints}.map(([x, y]) => 4 * (y * width + x)).map(at => [...long.slice(at, at + 3)]);""")

    red = sum(r > 200 and g < 100 and b < 100 for r, g, b in colors)
    print(f"body of {count} chores: {red} joints are red")
    assert red >= 0.6 * count
