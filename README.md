# Committee chairs

An HTTP service that shares out a parliament's committee posts among parties, from sealed wish lists.
