# Notes

## Open questions about the spec
- **Does a lock bind house staff too?** The spec only keeps visitors from the locked rig. So house
  staff may change or remove a locked fixture without unlocking it, and a change leaves it locked.
- **May house staff change a visitor's fixture?** Here they may, since someone has to clear up after
  a tour has left. They may lock one too, and then its owner can't change it either.
- **What if a circuit's limit is lowered below its load?** It's refused, since the sheet would be
  overloaded. The lights have to be moved off first.

## What must always hold
1. No two fixtures ever share an address, even when two people save at once.
2. No fixture runs past address 512 of its universe.
3. Every fixture is on a circuit that exists, and no circuit carries more watts than its limit.
4. A repatch happens completely, or changes nothing and names the conflicts. Only the sheet that it
   would leave behind counts, so a swap works.
5. A visitor can never alter the locked rig, or anyone else's equipment.
6. Only house staff set limits, lock fixtures and hand out tokens. A stagehand changes nothing, and
   someone without a token sees nothing.
7. A change that was acknowledged is never lost.
