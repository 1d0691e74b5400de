// Plays the built page by keyboard, which works the same on any screen.

// "A-1" swings strip A a notch left, and "AD>BD" moves a brace.
export async function play(page, moves) {
  for (const move of moves.split(" ")) {
    if (move.includes(">")) {
      await page.pressIn(`[aria-label="Brace at ${move[0]} and ${move[1]}"]`, "Enter");
      await page.pressIn(`[aria-label="Move the brace to ${move[3]} and ${move[4]}"]`, "Enter");
      continue;
    }

    const turn = Number(move.slice(1));
    await page.pressIn(`#strip-${"ABCDEFGHIJ".indexOf(move[0])}`, "Enter");
    for (let left = Math.abs(turn); left > 0; left--) {
      await page.press(turn < 0 ? "ArrowLeft" : "ArrowRight");
    }
  }
}

export const slowWayOn28February = "A-1 B-1 C-1 B-4 AD>BD A-1 CF>BE B+3 F+3";
