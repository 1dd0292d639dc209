// The paper that the scripts print on. Its sizes are in inches.
export const a4 = { name: "A4", width: 8.27, height: 11.69 };
export const letter = { name: "Letter", width: 8.5, height: 11 };

export const landscape = ({ name, width, height }) => ({ name: `${name} landscape`, width: height, height: width });

// Paper that's as wide as Letter, and of any height.
export const cutTo = height => ({ name: `${height} inch`, width: letter.width, height });

// The 12 mm that site/style.css leaves around a page, in points.
export const margin = (12 / 25.4) * 72;
