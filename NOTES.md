# Notes

## Open questions about the spec
- **Should a gap refuse only the claims that it touches?** Here it refuses every claim, since
  nobody can say what went in while the records were silent.
- **Is there a tolerance for gauging?** Here there's none: a draw of 0.01 litres more than was put
  in is a gap.
- **Which containers qualify for aging?** The clerk says so for each container type. The program
  doesn't know the law on oak, size or place.
- **Which cask is responsible once spirit has been mixed?** Here it's the cask where the fault
  began, even if its spirit can no longer be taken back out. The report says where that spirit went.

## Rules that must always hold
1. The stated age never exceeds that of the youngest spirit in the bottle, however small its share.
2. Time in a container that doesn't qualify adds no days of age.
3. A gap in the records never supports a claim.
4. A claim about origin or wood is accepted only if it's true of every spirit in the bottle.
5. Every spirit that could have reached the bottle is followed, and no other.
6. A refusal names the casks responsible, and what it offers without them is true of what's left.
