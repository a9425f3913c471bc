stet 55

// This marks the folder as another project, so that the package's own commands skip it.
// test/untrusted.sh copies its tests into a program that imports the package.
