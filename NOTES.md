# Notes

## Open questions
- **May two permissions cover the same operation?** Here they may not. With overlaps, withdrawing
  one permission could leave its operations reachable through another.
- **Does a narrower ceiling override a wider one?** Here it doesn't: every ceiling that matches
  applies. So a company can't forbid a permission to all publishers and then exempt one.
- **What does a company with no ceiling allow?** Here, everything that its employees agree to.
- **Does an agreement lapse when the app stops declaring the permission?** Here it stays on record,
  unused, and counts again if the app declares the permission again. It can be withdrawn meanwhile.

## Rules that must always hold
1. An app can do only what it declares now, I agreed to, and my company allows.
2. Renaming, splitting or retiring a permission never lets an app do something new.
3. What I withdrew stays withdrawn until I agree to it again, whatever ceiling is lifted.
4. Nobody agrees for me. Only my company's administrators set its ceilings, only an app's publisher
   declares its features, and only the platform changes permissions.
5. A rename or a split takes nothing away, and a retirement takes only its own operations.
6. I'm not asked for something that I withdrew, or that wouldn't turn a feature on.
7. Nobody at another company, and no other publisher, sees my connections.
