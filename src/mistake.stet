// Something that the editor has to mend in the wireframe. Lines count from 1.
pub data Mistake { line: Int, message: Text }
