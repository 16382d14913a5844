import ../art/alphabet

// Words in crayon, in the color and at the size of the text around them.
pub view Lettering(words: Str) {
  writing = alphabet.write(words)
  width = writing.width + 6.0

  <svg
    class="lettering"
    viewBox="-3 -3 {width} 20"
    style.width="{width / 20.0}em"
    aria-hidden="true"
  >
    for i, letter in writing.letters key i {
      <path d={letter.path} transform="translate({letter.x} {letter.y}) rotate({letter.tilt} 4 7)"/>
    }
  </svg>
  <span class="sr-only">{words}</span>
}
