# Notes

## Open questions
- **Who checks identity and eligibility?** The spec names no registry to ask. A household declares
  its people and the quotas that it qualifies for, and an administrator may reject an application
  until closing. A false declaration that nobody has caught by then takes part in the draw.
- **Does "nobody appears in two applications" reach across launches?** Here it holds within a
  launch. A person may apply in another launch, even one that's open at the same time, and even
  after winning a place.
- **May an applicant learn that someone has applied?** Refusing a person's second application tells
  whoever sent it that one of its people is in another. It doesn't say whose, or anything about it.

## Rules that must always hold
1. My household takes at most one place, and no more places are given than there are flats.
2. Nobody appears in two applications for a launch.
3. A reserved place goes only to a household that qualifies for it, and is released to the general
   pool only when no reshuffling could fill it.
4. The rounded quotas and the general places add up exactly to the flats offered.
5. Nobody behind me in the queue gets a place that I could have had, and no flat is left over while
   I wait.
6. Only my household and the administrators can see my application and its result.
7. A launch is drawn once: its terms never change, its applications are fixed at closing, and its
   results are final.
