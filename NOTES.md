# Notes

## Open questions about the spec
- **How is the lighting known?** The lab supplies no photographs of a white card, so the light is
  estimated from each page's own bare parchment. If the lab has such flat fields, they would be better.
- **What formats does the lab use?** Uncompressed grayscale TIFF is assumed for the photographs, and
  a text file of rectangles for the samples.
- **Is the shade of an uncertain pixel "painting in"?** It's taken not to be, since it's that pixel's
  own measurement. Only hidden pixels lose their shade.

## Rules that must always hold
1. A pixel under later ink or glare is marked as hidden, on every page that's written. It's never
   painted in, and nothing that was measured there shows through.
2. Every pixel gets exactly one label.
3. A close call is labeled uncertain. It's never passed off as old ink or as bare parchment.
4. Transcribers are told of every area that's thick with uncertain pixels.
5. The SIMD scores agree with the plain version's, within the tolerance that README.md states.
6. The lab's files are never changed, and results appear whole or not at all.
7. A damaged or mismatched input is refused with its reason. It never gives a crash or a wrong page.
