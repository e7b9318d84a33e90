# Public Flat Ballot

An HTTP service that draws queue numbers for new public flats, and fills overlapping priority quotas
without wasting a place that an eligible household could use.
