# Notes

## Open questions
- **Should a condition be able to test a value,** as in "a budget of at least 100,000"? Here it can't. It only asks for a fact by name. Whether such a test passed would tell a caller something about a value that's still hidden, and a few tries would narrow it down.
- **Are a fact's name and conditions secret?** Here they aren't, since nobody could meet a demand that they can't see. Only the value is hidden.
- **Who vouches for a value?** Nobody. A caller can get a real budget in return for made-up test results. The relay shows who gave what, and the rest is up to the office.

## Rules that must always hold
1. My fact is revealed only if I get what I asked for it, in the same exchange or an earlier one.
2. Whatever can be exchanged is exchanged, even if our conditions go in a circle.
3. The same deposits reveal the same facts, in whatever order we make them.
4. Nothing that the relay says, including why we're stuck, contains a value that's still hidden.
5. Once I've given something up, the other caller can't take back or change what I got for it, and a crash can't leave an exchange half done.
6. Only the two of us can read or act in our introduction, and the relay tells neither of us who the other is.
