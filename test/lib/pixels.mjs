// Whether something can be seen is judged from two pictures, one with it and one without. The
// first is passed in as `shown`.

// WCAG's least contrasts, for words and for shapes.
const readable = 4.5;
const noticeable = 3;

// This many of the screen's pixels are more than a stray edge, and less than the smallest digit.
const enough = 20;

// Runs in the page. For each box, it counts the pixels that differ by at least this contrast.
async function countChanges(pictures, boxes, contrast) {
  const [before, after] = await Promise.all(pictures.map(async (base64) => {
    const bytes = Uint8Array.from(atob(base64), (it) => it.charCodeAt(0));
    const picture = await createImageBitmap(new Blob([bytes]));
    const pen = new OffscreenCanvas(picture.width, picture.height).getContext("2d");
    pen.drawImage(picture, 0, 0);
    return pen;
  }));

  const linear = (it) => (it <= 10 ? it / 3294.6 : ((it / 255 + 0.055) / 1.055) ** 2.4);
  const light = (rgb, at) =>
    0.05 + 0.2126 * linear(rgb[at]) + 0.7152 * linear(rgb[at + 1]) + 0.0722 * linear(rgb[at + 2]);

  return boxes.map(({ x, y, width, height }) => {
    const area = [x, y, width, height].map((it) => Math.ceil(it * devicePixelRatio));
    const [a, b] = [before, after].map((pen) => pen.getImageData(...area).data);
    let count = 0;
    for (let at = 0; at < a.length; at += 4) {
      const ratio = light(a, at) / light(b, at);
      if (Math.max(ratio, 1 / ratio) >= contrast) count++;
    }

    return count;
  });
}

// Runs in the page. It hides the words and icons that show, and returns where they were. A control
// that can't be used is meant to be faint.
function hideWords() {
  const root = document.querySelector("dialog") ?? document.body;
  const walker = document.createTreeWalker(root, NodeFilter.SHOW_TEXT);
  const nodes = [...root.querySelectorAll(".chalked svg")];
  while (walker.nextNode()) if (walker.currentNode.data.trim()) nodes.push(walker.currentNode);

  const boxes = [];
  window.wrappers = [];
  for (const node of nodes) {
    const parent = node.parentElement;
    const range = new Range();
    range.selectNode(node);
    const { x, y, width, height, bottom } = range.getBoundingClientRect();
    const foot = Math.min(root.getBoundingClientRect().bottom, innerHeight);
    const isShown = parent.checkVisibility() && width > 0 && bottom <= foot;
    if (!isShown || parent.closest(".sr-only, [aria-disabled=true]")) continue;

    const wrapper = document.createElementNS(parent.namespaceURI, "tspan");
    wrapper.style = "display: contents; visibility: hidden";
    range.surroundContents(wrapper);
    window.wrappers.push(wrapper);
    boxes.push({ name: node.data ?? `${parent.ariaLabel ?? parent.textContent} icon`, x, y, width, height });
  }

  return boxes;
}

// The words and icons that can't be read.
export async function faintWords(tab, shown) {
  const boxes = await tab.run(hideWords);
  const hidden = await tab.screenshot();
  await tab.run(() => window.wrappers.forEach((it) => it.replaceWith(...it.childNodes)));
  if (boxes.length === 0) throw new Error("there are no words");
  const counts = await tab.run(countChanges, [shown, hidden], boxes, readable);
  return boxes.filter((_, i) => counts[i] < enough).map((it) => it.name);
}

// Runs in the page. It takes a class off an element, or hides it if none is given, and returns the
// box around it.
function rubOut(selector, mark) {
  const element = document.querySelector(mark ? `${selector}.${mark}` : selector);
  const { x, y, width, height } = element.getBoundingClientRect();
  if (mark) element.classList.remove(mark);
  else element.style.visibility = "hidden";
  window.restore = () => (mark ? element.classList.add(mark) : (element.style.visibility = ""));
  return { x: x - 10, y: y - 10, width: width + 20, height: height + 20 };
}

// Whether the first matching element can be seen, or if a class is given, what that does to it.
export async function canSee(tab, shown, selector, mark = "") {
  const box = await tab.run(rubOut, selector, mark);
  const rubbed = await tab.screenshot();
  await tab.run(() => void window.restore());
  const [count] = await tab.run(countChanges, [shown, rubbed], [box], noticeable);
  return count >= enough;
}
