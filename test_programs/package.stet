stet 55

// These programs stand for a user's, and only build in the project that test/new_project.sh makes.
// This file keeps them out of the package's own checks and proofs.
