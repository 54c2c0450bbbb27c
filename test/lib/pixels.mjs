// Whether something can be seen is judged from two pictures, one with it and one without.

// WCAG's least contrasts, for words and for shapes.
const readable = 4.5;
const noticeable = 3;

// This many of the screen's pixels are more than a stray edge, and less than the smallest digit.
const enough = 20;

// Runs in the page. For each box, it counts the pixels that differ by at least this contrast.
async function countChanges(pictures, boxes, contrast) {
  const [before, after] = await Promise.all(pictures.map(async (base64) => {
    const bytes = Uint8Array.from(atob(base64), (it) => it.charCodeAt(0));
    const picture = await createImageBitmap(new Blob([bytes]));
    const pen = new OffscreenCanvas(picture.width, picture.height).getContext("2d");
    pen.drawImage(picture, 0, 0);
    return pen;
  }));

  const linear = (it) => (it <= 10 ? it / 3294.6 : ((it / 255 + 0.055) / 1.055) ** 2.4);
  const light = (rgb, at) =>
    0.05 + 0.2126 * linear(rgb[at]) + 0.7152 * linear(rgb[at + 1]) + 0.0722 * linear(rgb[at + 2]);

  return boxes.map(({ x, y, width, height }) => {
    const area = [x, y, width, height].map((it) => Math.ceil(it * devicePixelRatio));
    const [a, b] = [before, after].map((pen) => pen.getImageData(...area).data);
    let count = 0;
    for (let at = 0; at < a.length; at += 4) {
      const ratio = light(a, at) / light(b, at);
      if (Math.max(ratio, 1 / ratio) >= contrast) count++;
    }

    return count;
  });
}

// Runs in the page. It hides the words and icons that show, and returns where they were. A control
// that can't be used is meant to be faint.
function hideWords(within) {
  const root = document.querySelector("dialog") ?? document.body;
  const walker = document.createTreeWalker(root, NodeFilter.SHOW_TEXT);
  const nodes = [...root.querySelectorAll(".chalked svg")];
  while (walker.nextNode()) if (walker.currentNode.data.trim()) nodes.push(walker.currentNode);

  const boxes = [];
  window.wrappers = [];
  for (const node of nodes) {
    const parent = node.parentElement;
    const range = new Range();
    range.selectNode(node);
    const { x, y, width, height, bottom } = range.getBoundingClientRect();
    const isShown = width > 0 && bottom <= root.getBoundingClientRect().bottom && bottom <= innerHeight;
    if (!isShown || !parent.closest(within) || parent.closest(".sr-only, [aria-disabled=true]")) continue;

    const wrapper = document.createElementNS(parent.namespaceURI, "tspan");
    wrapper.style = "display: contents; visibility: hidden";
    range.surroundContents(wrapper);
    window.wrappers.push(wrapper);
    boxes.push({ name: node.data ?? `${parent.ariaLabel ?? parent.textContent} icon`, x, y, width, height });
  }

  return boxes;
}

// The words and icons that can't be read, among those in the matching elements.
export async function faintWords(tab, within) {
  const shown = await tab.screenshot();
  const boxes = await tab.run(hideWords, within);
  const hidden = await tab.screenshot();
  await tab.run(() => window.wrappers.forEach((it) => it.replaceWith(...it.childNodes)));
  if (boxes.length === 0) throw new Error(`there are no words in ${within}`);
  const counts = await tab.run(countChanges, [shown, hidden], boxes, readable);
  return boxes.filter((_, i) => counts[i] < enough).map((it) => it.name);
}

// Whether the first matching element looks any different for having this class.
export async function isMarked(tab, selector, mark) {
  const marked = await tab.screenshot();
  const box = await tab.run((it, name) => {
    window.marked = document.querySelector(`${it}.${name}`);
    const { x, y, width, height } = window.marked.getBoundingClientRect();
    window.marked.classList.remove(name);
    return { x: x - 10, y: y - 10, width: width + 20, height: height + 20 };
  }, selector, mark);

  const plain = await tab.screenshot();
  await tab.run((name) => window.marked.classList.add(name), mark);
  const [count] = await tab.run(countChanges, [marked, plain], [box], noticeable);
  return count >= enough;
}
