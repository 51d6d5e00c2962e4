// Inputs and replies that several routes share.
import error
import server/attachments
import server/http { Request }
import ./entry { Asset }
import ./paths { AssetPath }
import ./state { database }

// For routes that may work through the whole of a large tree or pack.
pub const whole_tree = http.Options { time_limit: 60s, memory: 3 << 30 }

pub fn path_in(rest: http.Rest) -> AssetPath {
  AssetPath.of(rest.text) else fail error.bad_request(
    "A path looks like town/props/barrel.png, with up to {paths.max_bytes} bytes and {paths.max_parts} parts.",
    code: "bad_path",
  )
}

pub fn send_asset(request: Request, edit out: http.Stream, path: Str, pack: Str, asset: Asset) {
  http.add_response_header("x-pack", pack)
  http.add_response_header("x-sha256", asset.file.sha256)
  name = paths.last_part(path)
  attachments.send(
    request,
    database.upload_folder(),
    asset.file,
    "application/octet-stream",
    name,
    edit out,
  )
}
