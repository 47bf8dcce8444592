# Rotating Audience Panel

An HTTP service that keeps a panel of volunteer households balanced, and limits how long each stays.
