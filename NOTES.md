# Notes

## Open questions about the spec
- **Do age stages belong to a bone or to the species?** Both, here. A template lists the species'
  ages in order, and each stage of a bone names the youngest and oldest age at which it's seen. That
  is what lets a femur's age be compared with a jaw's.
- **How much of a zone makes it present?** More than half, so that two pieces of one bone can't both
  have it. The service can't check this, and volunteers have to be told.
- **Who may take part?** Anyone may make an account, but sees and changes nothing until a curator
  makes them a volunteer.
- **May a mistake be corrected?** Yes, so correcting or removing a record, or correcting a template,
  can lower a count. Only adding a find never does.

## Rules that must always hold
1. The count is never more than the animals that could have left the fragments. So fragments that
   could come from one bone, or one body, are never taken as proof of two animals.
2. Adding a find never lowers the count.
3. Combined areas are recounted from their fragments, and a fragment counts once however many of
   the areas it lies in.
4. The fragments listed with a count are enough by themselves to establish it.
5. No record names a bone, side, zone or stage that its species' template lacks, even after the
   template has been changed.
6. Only curators change templates, and a volunteer can't change anyone else's record.
7. A find that was acknowledged is never lost, and one label is never recorded twice in a dig.
