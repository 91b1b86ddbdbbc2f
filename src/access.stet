// Who may see what. An export that takes `Staff` is only for curators.
