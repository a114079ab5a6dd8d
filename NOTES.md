# Notes

## Open questions about the spec
- **How is a boundary given?** The spec speaks of named areas and gives no geometry. Here an area is
  a set of *plots* and a digging depth. A plot is any fixed piece of ground that has a label, such
  as a parcel, a grid square or a stretch between stations. The same label has to mean the same
  ground throughout a project.
- **Does an area that shrinks and grows back need a new review?** The tribe once saw that ground,
  but the spec says that *any* enlargement reopens. Here it reopens.
- **Does a request for information or a survey pause the review period?** Here it doesn't, since a
  deadline that drops off the list could be missed. Staff log a new due date if one is settled.
- **Is a "stop-work condition" an order to stop, or a term such as "stop if remains are found"?**
  Both can be logged. The first stops work, and the second is shown beside any agreement.
- **Are periods in calendar days?** Here they are, and weekends and holidays don't move a deadline.

## Rules that must always hold
1. Silence is never recorded as the tribe's agreement. Only an agreement that staff logged makes an
   area agreed, however long a deadline has been past.
2. An agreement covers only the ground and the depth in the submission that it answers. Any
   enlargement reopens that part, and the rest stays agreed.
3. A concern, a request or a stop-work condition stays open through every revision until staff close
   it, and renaming or splitting an area doesn't shake it off.
4. An area is never shown as agreed while a stop, an objection, a concern or a request is open on it.
5. Nothing from a confidential field gets into the summary for the agency.
6. Every review that the office still owes is on the deadline list, even when it's overdue.
7. An entry that was logged is never lost, and one that was refused changes nothing.
